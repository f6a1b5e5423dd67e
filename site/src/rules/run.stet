// Follows a plan through the night, a minute at a time.
import ./night { Night }
import ./plan {
  Plan, cost_under, electricity_under, full_cost, full_use, minute_under, most_cost_in_a_minute,
  room_under, steady_plan,
}
import ./scenario { Scenario, Warmth }
import ./thermostat { Minute, Mode, Room, most_heat_in_a_minute }

// A plan, and all that happened under it.
pub type Run {
  pub readonly scenario: Scenario,
  pub readonly plan: Plan,
  pub readonly warmth_at_bedtime: Warmth,
  pub readonly minutes: List<Minute>,
  pub readonly warmth_at_end: Warmth,
  pub readonly electricity: Int,
  // The cost so far as each minute begins, and at the very end.
  pub readonly costs: List<Int>,
}
  // Wherever a run is shown or compared, it's just what its plan does in its scenario.
  claim @warmth_at_bedtime == @scenario.comfortable_warmth()
  claim @minutes.size == @scenario.end_minute()
  claim every index, minute in @minutes { minute == minute_under(@scenario, @plan, index) }
  claim @warmth_at_end == room_under(@scenario, @plan, @scenario.end_minute()).warmth
  claim @electricity == full_use(@scenario, @plan)
  claim 0 <= @electricity <= @minutes.size * most_heat_in_a_minute
  claim @costs.size == @minutes.size + 1
  claim every minute, cost in @costs { cost == cost_under(@scenario, @plan, minute) }
  claim every minute, cost in @costs { 0 <= cost <= minute * most_cost_in_a_minute }
  // The house ends with what it began with, plus what the heaters gave, less what leaked.
  claim @warmth_at_end == @warmth_at_bedtime + heat_in(@minutes) - leak_in(@minutes)
  claim @electricity == @minutes.sum(it => it.pump_electricity + it.backup_heat)

pub spec fn heat_in(minutes: [Minute]) -> Int { minutes.sum(it => it.pump_heat + it.backup_heat) }

pub spec fn leak_in(minutes: [Minute]) -> Int { minutes.sum(it => it.leak) }

pub fn Run.new(night: Night, plan: Plan) -> Run {
  claim never panics
  claim terminates
  claim result.scenario == night.scenario and result.plan == plan

  warmth_at_bedtime = night.scenario.comfortable_warmth()
  var room = Room { warmth: warmth_at_bedtime }, minutes = List<Minute>(), electricity = 0
  var costs: List<Int> = [0]
  for index in 0..night.conditions.size {
    invariant minutes.size == index and room == room_under(night.scenario, plan, index)

    // No heat appears or vanishes, in any minute so far.
    invariant room.warmth == warmth_at_bedtime + heat_in(minutes) - leak_in(minutes)
    invariant electricity == electricity_under(night.scenario, plan, index)
    invariant 0 <= electricity <= index * most_heat_in_a_minute
    invariant costs.size == index + 1
    invariant every done, cost in costs { cost == cost_under(night.scenario, plan, done) }
    invariant every done, cost in costs { 0 <= cost <= done * most_cost_in_a_minute }

    minute = night.live_through(index, room, plan.setting_at(night.scenario, index))
    room = minute.room_after()
    electricity += minute.electricity()
    costs.push(costs[index] + minute.electricity() * night.prices[index])
    minutes.push(minute)
  }

  Run {
    scenario: night.scenario,
    plan,
    warmth_at_bedtime,
    minutes,
    warmth_at_end: room.warmth,
    electricity,
    costs,
  }
}

pub fn steady_run(night: Night) -> Run { Run(night, steady_plan(night.scenario)) }

// The room as a minute begins, or at the very end.
pub fn Run.room_at(self, minute: Int) -> Room {
  require 0 <= minute <= @minutes.size
  claim result == room_under(@scenario, @plan, minute)

  if minute == 0 { Room { warmth: @warmth_at_bedtime } } else { @minutes[minute - 1].room_after() }
}

pub fn Run.cost(self) -> Int {
  claim result == full_cost(@scenario, @plan)

  @costs[@minutes.size]
}

// The coolest that the house gets, in ticks.
pub fn Run.coolest(self) -> Int {
  least = @minutes.map(minute => minute.warmth_after).min() else panic("a night has minutes")
  @scenario.temperature_of(least)
}

pub fn Run.minutes_in(self, mode: Mode) -> Int { @minutes.count(minute => minute.mode == mode) }

// No minute is left out of the modes, or counted in two of them.
pub proof fn modes_fill_the_night(run: Run) {
  claim run.minutes.size
    == run.minutes_in(:off)
      + run.minutes_in(:pump)
      + run.minutes_in(:pump_and_backup)
      + run.minutes_in(:backup)
}
