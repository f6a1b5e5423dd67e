// Everything that someone has chosen on the page.
import ./rules/night { Night, Plan }
import ./rules/scenario { Scenario, Temperature, ticks_per_celsius }
import ./rules/settings { night_settings }
import ./rules/warm_up { latest_start }
import ./units { Units }

pub data Setup {
  scenario: Scenario = Scenario {},
  units: Units = :metric,
  // These two are kept as they were chosen, and are fitted to the scenario only when they're used.
  // So a slider that's dragged away and back leaves the plan as it was.
  setting: Temperature = 16 * ticks_per_celsius,
  // This is in minutes since noon, or none for as late as possible.
  start_time: Int? = none,
}

pub fn Setup.settings(self) -> List<Temperature> { night_settings(@scenario, @units.click) }

pub fn Setup.nearest_setting(self) -> Temperature {
  @settings().min_by(offered => (offered - @setting).abs()) else panic("there's always a setting")
}

pub fn Setup.plan(self, night: Night) -> Plan {
  setting = @nearest_setting()
  start = match @start_time {
    some(time) => time.clamp(@scenario.bedtime, @scenario.wake_up) - @scenario.bedtime
    // If no start is early enough, the nearest miss is to start at once.
    none => latest_start(night, setting) else 0
  }

  Plan { setting, start }
}
