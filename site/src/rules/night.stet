// Follows a plan through the night, a minute at a time.
import ./conditions { Conditions, conditions_at }
import ./scenario { Scenario, Temperature, Warmth }
import ./thermostat { Minute, Mode, Room, heat_for_a_minute, most_heat_in_a_minute }

// Turn down to `setting` at bedtime, and back up `start` minutes later.
pub data Plan { setting: Temperature, start: Int }

// The plan that never turns down, which the others are compared with.
pub fn steady_plan(scenario: Scenario) -> Plan {
  Plan { setting: scenario.comfort, start: scenario.wake_minute() }
}

pub fn Plan.setting_at(self, scenario: Scenario, minute: Int) -> Temperature {
  if minute < @start { @setting } else { scenario.comfort }
}

// What a plan means: the room as a minute begins. The charts and the search are both held to this.
// Every plan begins at the wake-up temperature.
pub spec fn room_under(scenario: Scenario, plan: Plan, minute: Int) -> Room {
  if minute <= 0 or minute > scenario.end_minute() {
    return Room { warmth: scenario.comfortable_warmth() }
  }

  (now, setting) = (conditions_at(scenario, minute - 1), plan.setting_at(scenario, minute - 1))
  heat_for_a_minute(scenario, now, room_under(scenario, plan, minute - 1), setting).room_after()
}

// All that happens in one of a plan's minutes.
pub spec fn minute_under(scenario: Scenario, plan: Plan, minute: Int) -> Minute {
  require 0 <= minute < scenario.end_minute()

  (now, setting) = (conditions_at(scenario, minute), plan.setting_at(scenario, minute))
  heat_for_a_minute(scenario, now, room_under(scenario, plan, minute), setting)
}

pub spec fn is_warm_at_wake_up(scenario: Scenario, plan: Plan) -> Bool {
  room_under(scenario, plan, scenario.wake_minute()).warmth >= scenario.comfortable_warmth()
}

pub spec fn ends_as_it_began(scenario: Scenario, plan: Plan) -> Bool {
  room_under(scenario, plan, scenario.end_minute()).warmth == scenario.comfortable_warmth()
}

// The electricity that a plan uses in its first `end` minutes.
pub spec fn electricity_under(scenario: Scenario, plan: Plan, end: Int) -> Int {
  if end <= 0 or end > scenario.end_minute() { return 0 }
  last = minute_under(scenario, plan, end - 1)
  electricity_under(scenario, plan, end - 1) + last.pump_electricity + last.backup_heat
}

pub spec fn full_use(scenario: Scenario, plan: Plan) -> Int {
  electricity_under(scenario, plan, scenario.end_minute())
}

// A scenario with each minute's conditions worked out, since every plan meets the same ones.
pub type Night { pub readonly scenario: Scenario, pub readonly conditions: List<Conditions> }
  claim @conditions.size == @scenario.end_minute()
  claim every minute, now in @conditions { now == conditions_at(@scenario, minute) }

pub fn Night.new(scenario: Scenario) -> Night {
  claim never panics
  claim terminates
  claim result.scenario == scenario

  conditions = List.filled_by(scenario.end_minute(), minute => conditions_at(scenario, minute))
  Night { scenario, conditions }
}

pub fn Night.wake_minute(self) -> Int { @scenario.wake_minute() }

pub fn Night.live_through(self, minute: Int, room: Room, setting: Temperature) -> Minute {
  require 0 <= minute < @conditions.size

  heat_for_a_minute(@scenario, @conditions[minute], room, setting)
}

// A plan, and all that happened under it.
pub type Run {
  pub readonly scenario: Scenario,
  pub readonly plan: Plan,
  pub readonly warmth_at_bedtime: Warmth,
  pub readonly minutes: List<Minute>,
  pub readonly warmth_at_end: Warmth,
  pub readonly electricity: Int,
}
  // Wherever a run is shown or compared, it's just what its plan does in its scenario.
  claim @warmth_at_bedtime == @scenario.comfortable_warmth()
  claim @minutes.size == @scenario.end_minute()
  claim every index, minute in @minutes { minute == minute_under(@scenario, @plan, index) }
  claim @warmth_at_end == room_under(@scenario, @plan, @scenario.end_minute()).warmth
  claim @electricity == full_use(@scenario, @plan)
  claim 0 <= @electricity <= @minutes.size * most_heat_in_a_minute
  // The house ends with what it began with, plus what the heaters gave, less what leaked.
  claim @warmth_at_end == @warmth_at_bedtime + heat_in(@minutes) - leak_in(@minutes)
  claim @electricity == @minutes.sum(it => it.pump_electricity + it.backup_heat)

pub spec fn heat_in(minutes: [Minute]) -> Int { minutes.sum(it => it.pump_heat + it.backup_heat) }

pub spec fn leak_in(minutes: [Minute]) -> Int { minutes.sum(it => it.leak) }

pub fn Night.run(self, plan: Plan) -> Run {
  claim never panics
  claim terminates
  claim result.scenario == @scenario and result.plan == plan

  warmth_at_bedtime = @scenario.comfortable_warmth()
  var room = Room { warmth: warmth_at_bedtime }, minutes = List<Minute>(), electricity = 0
  for index in 0..@conditions.size {
    invariant minutes.size == index and room == room_under(@scenario, plan, index)

    // No heat appears or vanishes, in any minute so far.
    invariant room.warmth == warmth_at_bedtime + heat_in(minutes) - leak_in(minutes)
    invariant electricity == electricity_under(@scenario, plan, index)
    invariant 0 <= electricity <= index * most_heat_in_a_minute

    minute = @live_through(index, room, plan.setting_at(@scenario, index))
    room = minute.room_after()
    electricity += minute.electricity()
    minutes.push(minute)
  }

  Run {
    scenario: @scenario,
    plan,
    warmth_at_bedtime,
    minutes,
    warmth_at_end: room.warmth,
    electricity,
  }
}

pub fn Night.steady_run(self) -> Run { @run(steady_plan(@scenario)) }

// The room as a minute begins, or at the very end.
pub fn Run.room_at(self, minute: Int) -> Room {
  require 0 <= minute <= @minutes.size
  claim result == room_under(@scenario, @plan, minute)

  if minute == 0 { Room { warmth: @warmth_at_bedtime } } else { @minutes[minute - 1].room_after() }
}

// The coolest that the house gets, in ticks.
pub fn Run.coolest(self) -> Int {
  least = @minutes.map(minute => minute.warmth_after).min() else panic("a night has minutes")
  @scenario.temperature_of(least)
}

pub fn Run.pump_electricity_from(self, start: Int) -> Int {
  @minutes[start..].sum(minute => minute.pump_electricity)
}

pub fn Run.backup_from(self, start: Int) -> Int {
  @minutes[start..].sum(minute => minute.backup_heat)
}

pub fn Run.minutes_in(self, mode: Mode) -> Int { @minutes.count(minute => minute.mode == mode) }

// No minute is left out of the modes, or counted in two of them.
pub proof fn modes_fill_the_night(run: Run) {
  claim run.minutes.size
    == run.minutes_in(:off)
      + run.minutes_in(:pump)
      + run.minutes_in(:pump_and_backup)
      + run.minutes_in(:backup)
}
