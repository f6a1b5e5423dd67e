// What the page calls the two thermostats and the four heating modes.
import ./rules/scenario { Recovery }
import ./rules/thermostat { Mode }

pub table recovery_name(recovery: Recovery) -> Str {
  :rush       => "Rush the warm-up"
  :pump_first => "Heat pump first"
}

pub table mode_name(mode: Mode) -> Str {
  :off             => "Off"
  :pump            => "Heat pump"
  :pump_and_backup => "Pump and backup"
  :backup          => "Backup only"
}
