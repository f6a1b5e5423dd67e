// Follows a plan through the night, a minute at a time.
import ./conditions { Conditions, conditions_in, outdoor_at }
import ./scenario { Scenario, Temperature, Warmth }
import ./thermostat { Minute, Mode, Room, heat_for_a_minute }

// Turn down to `setting` at bedtime, and back up `start` minutes later.
pub data Plan { setting: Temperature, start: Int }

// A scenario with each minute's conditions worked out, since every plan meets the same ones.
pub type Night { pub readonly scenario: Scenario, pub readonly conditions: List<Conditions> }
  claim @conditions.size == @scenario.end_minute()

pub fn Night.new(scenario: Scenario) -> Night {
  claim result.scenario == scenario

  conditions = List.filled_by(scenario.end_minute(), minute => {
    conditions_in(scenario, outdoor_at(scenario, minute))
  })

  Night { scenario, conditions }
}

pub fn Night.wake_minute(self) -> Int { @scenario.wake_minute() }

pub fn Night.comfortable_warmth(self) -> Warmth { @scenario.warmth_at(@scenario.comfort) }

// The plan that never turns down, which the others are compared with.
pub fn Night.steady_plan(self) -> Plan {
  Plan { setting: @scenario.comfort, start: @wake_minute() }
}

// Every plan begins at the wake-up temperature.
pub fn Night.room_at_bedtime(self) -> Room { Room { warmth: @comfortable_warmth() } }

pub fn Night.setting_at(self, plan: Plan, minute: Int) -> Temperature {
  if minute < plan.start { plan.setting } else { @scenario.comfort }
}

pub fn Night.live_through(self, minute: Int, room: Room, setting: Temperature) -> Minute {
  require 0 <= minute < @conditions.size

  heat_for_a_minute(@scenario, @conditions[minute], room, setting)
}

// What a plan means: the room as a minute begins. The charts and the search are both held to this.
pub spec fn room_under(night: Night, plan: Plan, minute: Int) -> Room {
  if minute <= 0 or minute > night.conditions.size { return night.room_at_bedtime() }
  before = room_under(night, plan, minute - 1)
  night.live_through(minute - 1, before, night.setting_at(plan, minute - 1)).room_after()
}

pub spec fn is_warm_at_wake_up(night: Night, plan: Plan) -> Bool {
  room_under(night, plan, night.wake_minute()).warmth >= night.comfortable_warmth()
}

pub spec fn ends_as_it_began(night: Night, plan: Plan) -> Bool {
  room_under(night, plan, night.conditions.size).warmth == night.comfortable_warmth()
}

// The electricity that a plan uses in its first `end` minutes.
pub spec fn electricity_under(night: Night, plan: Plan, end: Int) -> Int {
  if end <= 0 or end > night.conditions.size { return 0 }
  before = room_under(night, plan, end - 1)
  last = night.live_through(end - 1, before, night.setting_at(plan, end - 1))
  electricity_under(night, plan, end - 1) + last.pump_electricity + last.backup_heat
}

// A plan, and all that happened under it.
pub type Run {
  pub readonly plan: Plan,
  pub readonly warmth_at_bedtime: Warmth,
  pub readonly minutes: List<Minute>,
  pub readonly warmth_at_end: Warmth,
  pub readonly electricity: Int,
}
  // The house ends with what it began with, plus what the heaters gave, less what leaked.
  claim @warmth_at_end == @warmth_at_bedtime + heat_in(@minutes) - leak_in(@minutes)
  claim @electricity == @minutes.sum(it => it.pump_electricity + it.backup_heat)

pub spec fn heat_in(minutes: [Minute]) -> Int { minutes.sum(it => it.pump_heat + it.backup_heat) }

pub spec fn leak_in(minutes: [Minute]) -> Int { minutes.sum(it => it.leak) }

pub fn Night.run(self, plan: Plan) -> Run {
  claim result.plan == plan and result.minutes.size == @conditions.size
  claim result.warmth_at_bedtime == @comfortable_warmth()
  claim every i, minute in result.minutes { minute.room_after() == room_under(self, plan, i + 1) }
  claim result.warmth_at_end == room_under(self, plan, @conditions.size).warmth
  claim result.electricity == electricity_under(self, plan, @conditions.size)

  var room = @room_at_bedtime(), minutes = List<Minute>(), electricity = 0
  for index in 0..@conditions.size {
    invariant minutes.size == index and room == room_under(self, plan, index)
    invariant room.warmth == @comfortable_warmth() + heat_in(minutes) - leak_in(minutes)

    minute = @live_through(index, room, @setting_at(plan, index))
    room = minute.room_after()
    electricity += minute.electricity()
    minutes.push(minute)
  }

  Run {
    plan,
    warmth_at_bedtime: @comfortable_warmth(),
    minutes,
    warmth_at_end: room.warmth,
    electricity,
  }
}

// The room as a minute begins, or at the very end.
pub fn Run.room_at(self, minute: Int) -> Room {
  if minute == 0 { Room { warmth: @warmth_at_bedtime } } else { @minutes[minute - 1].room_after() }
}

pub fn Run.electricity_before(self, end: Int) -> Int {
  @minutes[..end].sum(minute => minute.electricity())
}

pub fn Run.pump_electricity_from(self, start: Int) -> Int {
  @minutes[start..].sum(minute => minute.pump_electricity)
}

pub fn Run.backup_from(self, start: Int) -> Int {
  @minutes[start..].sum(minute => minute.backup_heat)
}

pub fn Run.minutes_in(self, mode: Mode) -> Int { @minutes.count(minute => minute.mode == mode) }

// No minute is left out of the modes, or counted in two of them.
pub proof fn modes_fill_the_night(run: Run) {
  claim run.minutes.size
    == run.minutes_in(:off)
      + run.minutes_in(:pump)
      + run.minutes_in(:pump_and_backup)
      + run.minutes_in(:backup)
}
