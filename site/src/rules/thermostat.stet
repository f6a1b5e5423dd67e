// One minute in the house: what leaks out, and what the thermostat puts back.
// All the amounts here are in joules.
import ./conditions { Conditions }
import ./scenario { Outdoor, Scenario, Temperature, Warmth, cop_of_one }

// Two heaters of 40 kW, which is the most that the form accepts.
pub const most_heat_in_a_minute = 2 * 40_000 * 60

pub type Mode = off | pump | pump_and_backup | backup

// What one minute hands on to the next.
pub data Room { warmth: Warmth, is_backup_on: Bool = false }

pub type Minute {
  pub readonly mode: Mode,
  pub readonly leak: Int,
  pub readonly pump_heat: Int,
  pub readonly pump_electricity: Int,
  // The backup heater turns each joule of electricity into one of heat.
  pub readonly backup_heat: Int,
  pub readonly warmth_after: Warmth,
}
  // A minute has exactly one mode, and it names just the heaters that ran.
  claim match @mode {
    :off => @pump_heat == 0 and @backup_heat == 0
    :pump => @pump_heat > 0 and @backup_heat == 0
    :pump_and_backup => @pump_heat > 0 and @backup_heat > 0
    :backup => @pump_heat == 0 and @backup_heat > 0
  }
  // The pump's heat is never free, and never costs more than the backup's would.
  claim 0 <= @pump_electricity <= @pump_heat and (@pump_electricity == 0) == (@pump_heat == 0)
  claim @pump_heat + @backup_heat <= most_heat_in_a_minute

pub fn Minute.heat(self) -> Int { @pump_heat + @backup_heat }

pub fn Minute.electricity(self) -> Int { @pump_electricity + @backup_heat }

pub fn Minute.room_after(self) -> Room {
  claim result.warmth == @warmth_after
  claim result.is_backup_on == (@mode is :pump_and_backup | :backup)

  Room { warmth: @warmth_after, is_backup_on: @backup_heat > 0 }
}

// When the thermostat asks for the backup, given what's leaking out. The code doesn't share this.
pub spec fn calls_backup(
  scenario: Scenario,
  now: Conditions,
  room: Room,
  setting: Temperature,
  leak: Int,
) -> Bool {
  cannot_gain = now.pump_output == 0 or now.pump_output * 60 <= leak
  is_well_below = scenario.temperature_of(room.warmth) < setting - scenario.backup_gap
  match scenario.recovery {
    :pump_first => room.is_backup_on or cannot_gain
    :rush => room.is_backup_on or cannot_gain or is_well_below
  }
}

// The heaters give just what brings the room to its setting, as far as they can. The pump goes
// first.
pub fn heat_for_a_minute(
  scenario: Scenario,
  now: Conditions,
  room: Room,
  setting: Temperature,
) -> Minute {
  claim never panics

  // No heat appears or vanishes.
  claim result.warmth_after == room.warmth + result.heat() - result.leak

  // The pump's electricity is its heat over the COP, rounded up to a joule.
  claim 0 <= result.pump_electricity * now.cop - result.pump_heat * cop_of_one < now.cop

  // Neither heater gives more than it can, and they never push the room past its setting.
  claim result.pump_heat <= now.pump_output * 60
  claim result.backup_heat <= scenario.backup_output * 60
  claim result.mode == :off or result.warmth_after <= scenario.warmth_at(setting)

  // The pump does all that it can before the room is left short, or the backup is paid for.
  claim if result.warmth_after < scenario.warmth_at(setting) or result.backup_heat > 0 {
    result.pump_heat == now.pump_output * 60
  }

  // The backup stays off unless it's called. If it is, the room reaches its setting or the backup
  // gives all that it has.
  spec is_flat_out = result.backup_heat == scenario.backup_output * 60
  claim if calls_backup(scenario, now, room, setting, result.leak) {
    result.warmth_after >= scenario.warmth_at(setting) or is_flat_out
  } else {
    result.backup_heat == 0
  }

  // Whatever the thermostat, a room never sinks below its setting while the backup could give more.
  claim if result.warmth_after < min(room.warmth, scenario.warmth_at(setting)) { is_flat_out }

  // Nobody pays for the backup in a minute when the pump alone would have reached the setting.
  claim if room.warmth + now.pump_output * 60 - result.leak >= scenario.warmth_at(setting) {
    result.backup_heat == 0
  }

  leak = leak_in_a_minute(scenario, room.warmth, now.outdoor)
  shortfall = scenario.warmth_at(setting) - room.warmth
  wanted = max(shortfall + leak, 0)
  pump_limit = now.pump_output * 60
  pump_heat = min(wanted, pump_limit)

  is_pump_outmatched = pump_limit <= max(leak, 0)
  is_rushing = scenario.recovery == :rush and shortfall > scenario.warmth_at(scenario.backup_gap)

  // Once the backup has joined in, it stays until the pump can finish the job within the minute.
  may_use_backup = is_pump_outmatched or is_rushing or room.is_backup_on
  backup_heat = if may_use_backup {
    min(wanted - pump_heat, scenario.backup_output * 60)
  } else {
    0
  }

  Minute {
    mode: mode_of(pump_heat > 0, backup_heat > 0),
    leak,
    pump_heat,
    pump_electricity: (pump_heat * cop_of_one).ceil_div(now.cop),
    backup_heat,
    warmth_after: room.warmth + pump_heat + backup_heat - leak,
  }
}

// The heat loss times the gap to outdoors, for 60 seconds. In these units that's
// (heat_loss / 10) * 60 * (extra_warmth / (heat_storage * 3600)).
fn leak_in_a_minute(scenario: Scenario, warmth: Warmth, outdoor: Outdoor) -> Int {
  // Leaking moves the room toward the outdoor temperature, and never past it.
  claim min(warmth - scenario.warmth_at(outdoor), 0) <= result
  claim result <= max(warmth - scenario.warmth_at(outdoor), 0)

  extra_warmth = warmth - scenario.warmth_at(outdoor)
  scenario.heat_loss * extra_warmth / (600 * scenario.heat_storage)
}

table mode_of(is_pump_on: Bool, is_backup_on: Bool) -> Mode {
  false | false => :off
  true  | false => :pump
  true  | true  => :pump_and_backup
  false | true  => :backup
}
