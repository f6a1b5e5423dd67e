// Follows a plan through the night, a minute at a time.
import ./conditions { Conditions, conditions_at }
import ./scenario { Price, Scenario, Temperature, Warmth }
import ./thermostat { Minute, Mode, Room, heat_for_a_minute, most_heat_in_a_minute }

// Turn down to `setting` at bedtime, and back up `start` minutes later.
pub data Plan { setting: Temperature, start: Int }

// The plan that never turns down, which the others are compared with.
pub fn steady_plan(scenario: Scenario) -> Plan {
  Plan { setting: scenario.comfort, start: scenario.wake_minute() }
}

pub fn Plan.setting_at(self, scenario: Scenario, minute: Int) -> Temperature {
  if minute < @start { @setting } else { scenario.comfort }
}

// What a plan means: the room as a minute begins. The charts and the search are both held to this.
// Every plan begins at the wake-up temperature.
pub spec fn room_under(scenario: Scenario, plan: Plan, minute: Int) -> Room {
  if minute <= 0 or minute > scenario.end_minute() {
    return Room { warmth: scenario.comfortable_warmth() }
  }

  (now, setting) = (conditions_at(scenario, minute - 1), plan.setting_at(scenario, minute - 1))
  heat_for_a_minute(scenario, now, room_under(scenario, plan, minute - 1), setting).room_after()
}

// All that happens in one of a plan's minutes.
pub spec fn minute_under(scenario: Scenario, plan: Plan, minute: Int) -> Minute {
  require 0 <= minute < scenario.end_minute()

  (now, setting) = (conditions_at(scenario, minute), plan.setting_at(scenario, minute))
  heat_for_a_minute(scenario, now, room_under(scenario, plan, minute), setting)
}

pub spec fn is_warm_at_wake_up(scenario: Scenario, plan: Plan) -> Bool {
  room_under(scenario, plan, scenario.wake_minute()).warmth >= scenario.comfortable_warmth()
}

pub spec fn ends_as_it_began(scenario: Scenario, plan: Plan) -> Bool {
  room_under(scenario, plan, scenario.end_minute()).warmth == scenario.comfortable_warmth()
}

// The electricity that a plan uses in its first `end` minutes.
pub spec fn electricity_under(scenario: Scenario, plan: Plan, end: Int) -> Int {
  if end <= 0 or end > scenario.end_minute() { return 0 }
  last = minute_under(scenario, plan, end - 1)
  electricity_under(scenario, plan, end - 1) + last.pump_electricity + last.backup_heat
}

pub spec fn full_use(scenario: Scenario, plan: Plan) -> Int {
  electricity_under(scenario, plan, scenario.end_minute())
}

// What a plan's first `end` minutes cost, with each minute's electricity at that minute's price. A
// cost is joules times a Price, so nothing is rounded until it becomes a bill.
pub spec fn cost_under(scenario: Scenario, plan: Plan, end: Int) -> Int {
  if end <= 0 or end > scenario.end_minute() { return 0 }
  last = minute_under(scenario, plan, end - 1)
  price = scenario.price_at(scenario.bedtime + end - 1)
  cost_under(scenario, plan, end - 1) + (last.pump_electricity + last.backup_heat) * price
}

pub spec fn full_cost(scenario: Scenario, plan: Plan) -> Int {
  cost_under(scenario, plan, scenario.end_minute())
}

// A minute costs no more than this, with both heaters flat out at the highest price.
pub const most_cost_in_a_minute = most_heat_in_a_minute * 2000

// No electricity is free or charged twice: if the night's prices are all between two others, so is
// what each joule costs.
pub proof fn cost_is_between(scenario: Scenario, plan: Plan, low: Price, high: Price, end: Int) {
  require 0 <= end <= scenario.end_minute()
  require every minute in 0..end { low <= scenario.price_at(scenario.bedtime + minute) <= high }

  spec use = electricity_under(scenario, plan, end)
  claim use * low <= cost_under(scenario, plan, end) <= use * high

  if end > 0 { cost_is_between(scenario, plan, low, high, end - 1) }
}

// With no changes, a plan's cost is all its electricity at the one price.
pub proof fn one_price_is_charged_throughout(scenario: Scenario, plan: Plan) {
  require scenario.price_changes.is_empty()
  claim full_cost(scenario, plan) == full_use(scenario, plan) * scenario.price

  cost_is_between(scenario, plan, scenario.price, scenario.price, scenario.end_minute())
}

// Prices change nothing that the house does, and so no latest start.
pub proof fn prices_only_change_the_bill(
  scenario: Scenario,
  other: Scenario,
  plan: Plan,
  minute: Int,
) {
  require other == Scenario { ..scenario, price: other.price, price_changes: other.price_changes }
  require 0 <= minute <= scenario.end_minute()
  claim room_under(other, plan, minute) == room_under(scenario, plan, minute)
  claim electricity_under(other, plan, minute) == electricity_under(scenario, plan, minute)

  if minute > 0 {
    prices_only_change_the_bill(scenario, other, plan, minute - 1)
  }
}

// A scenario with each minute's conditions and price worked out, since every plan meets the same
// ones.
pub type Night {
  pub readonly scenario: Scenario,
  pub readonly conditions: List<Conditions>,
  pub readonly prices: List<Price>,
}
  claim @conditions.size == @prices.size == @scenario.end_minute()
  claim every minute, price in @prices { price == @scenario.price_at(@scenario.bedtime + minute) }
  claim every minute, now in @conditions { now == conditions_at(@scenario, minute) }

pub fn Night.new(scenario: Scenario) -> Night {
  claim never panics
  claim terminates
  claim result.scenario == scenario

  conditions = List.filled_by(scenario.end_minute(), minute => conditions_at(scenario, minute))
  prices = List.filled_by(scenario.end_minute(), minute => scenario.price_in(minute))
  Night { scenario, conditions, prices }
}

pub fn Night.wake_minute(self) -> Int { @scenario.wake_minute() }

pub fn Night.live_through(self, minute: Int, room: Room, setting: Temperature) -> Minute {
  require 0 <= minute < @conditions.size

  heat_for_a_minute(@scenario, @conditions[minute], room, setting)
}

// A plan, and all that happened under it.
pub type Run {
  pub readonly scenario: Scenario,
  pub readonly plan: Plan,
  pub readonly warmth_at_bedtime: Warmth,
  pub readonly minutes: List<Minute>,
  pub readonly warmth_at_end: Warmth,
  pub readonly electricity: Int,
  // The cost so far as each minute begins, and at the very end.
  pub readonly costs: List<Int>,
}
  // Wherever a run is shown or compared, it's just what its plan does in its scenario.
  claim @warmth_at_bedtime == @scenario.comfortable_warmth()
  claim @minutes.size == @scenario.end_minute()
  claim every index, minute in @minutes { minute == minute_under(@scenario, @plan, index) }
  claim @warmth_at_end == room_under(@scenario, @plan, @scenario.end_minute()).warmth
  claim @electricity == full_use(@scenario, @plan)
  claim 0 <= @electricity <= @minutes.size * most_heat_in_a_minute
  claim @costs.size == @minutes.size + 1
  claim every minute, cost in @costs { cost == cost_under(@scenario, @plan, minute) }
  claim every minute, cost in @costs { 0 <= cost <= minute * most_cost_in_a_minute }
  // The house ends with what it began with, plus what the heaters gave, less what leaked.
  claim @warmth_at_end == @warmth_at_bedtime + heat_in(@minutes) - leak_in(@minutes)
  claim @electricity == @minutes.sum(it => it.pump_electricity + it.backup_heat)

pub spec fn heat_in(minutes: [Minute]) -> Int { minutes.sum(it => it.pump_heat + it.backup_heat) }

pub spec fn leak_in(minutes: [Minute]) -> Int { minutes.sum(it => it.leak) }

pub fn Night.run(self, plan: Plan) -> Run {
  claim never panics
  claim terminates
  claim result.scenario == @scenario and result.plan == plan

  warmth_at_bedtime = @scenario.comfortable_warmth()
  var room = Room { warmth: warmth_at_bedtime }, minutes = List<Minute>(), electricity = 0
  var costs: List<Int> = [0]
  for index in 0..@conditions.size {
    invariant minutes.size == index and room == room_under(@scenario, plan, index)

    // No heat appears or vanishes, in any minute so far.
    invariant room.warmth == warmth_at_bedtime + heat_in(minutes) - leak_in(minutes)
    invariant electricity == electricity_under(@scenario, plan, index)
    invariant 0 <= electricity <= index * most_heat_in_a_minute
    invariant costs.size == index + 1
    invariant every done, cost in costs { cost == cost_under(@scenario, plan, done) }
    invariant every done, cost in costs { 0 <= cost <= done * most_cost_in_a_minute }

    minute = @live_through(index, room, plan.setting_at(@scenario, index))
    room = minute.room_after()
    electricity += minute.electricity()
    costs.push(costs[index] + minute.electricity() * @prices[index])
    minutes.push(minute)
  }

  Run {
    scenario: @scenario,
    plan,
    warmth_at_bedtime,
    minutes,
    warmth_at_end: room.warmth,
    electricity,
    costs,
  }
}

pub fn Night.steady_run(self) -> Run { @run(steady_plan(@scenario)) }

// The room as a minute begins, or at the very end.
pub fn Run.room_at(self, minute: Int) -> Room {
  require 0 <= minute <= @minutes.size
  claim result == room_under(@scenario, @plan, minute)

  if minute == 0 { Room { warmth: @warmth_at_bedtime } } else { @minutes[minute - 1].room_after() }
}

pub fn Run.cost(self) -> Int {
  claim result == full_cost(@scenario, @plan)

  @costs[@minutes.size]
}

// The coolest that the house gets, in ticks.
pub fn Run.coolest(self) -> Int {
  least = @minutes.map(minute => minute.warmth_after).min() else panic("a night has minutes")
  @scenario.temperature_of(least)
}

// What the backup heater costs from a minute on.
pub fn Run.backup_cost_from(self, start: Int) -> Int {
  require 0 <= start <= @minutes.size
  claim result == backup_cost_in(self, start, @minutes.size)

  var cost = 0
  for minute in start..@minutes.size {
    cost += @minutes[minute].backup_heat * @scenario.price_in(minute)
  }

  cost
}

// What each heater costs from the minute `from` until just before the minute `to`.
pub spec fn pump_cost_in(run: Run, from: Int, to: Int) -> Int {
  if to <= from or not 0 < to <= run.minutes.size { return 0 }
  price = run.scenario.price_at(run.scenario.bedtime + to - 1)
  pump_cost_in(run, from, to - 1) + run.minutes[to - 1].pump_electricity * price
}

pub spec fn backup_cost_in(run: Run, from: Int, to: Int) -> Int {
  if to <= from or not 0 < to <= run.minutes.size { return 0 }
  price = run.scenario.price_at(run.scenario.bedtime + to - 1)
  backup_cost_in(run, from, to - 1) + run.minutes[to - 1].backup_heat * price
}

pub proof fn heaters_share_the_cost(run: Run, from: Int, to: Int) {
  require 0 <= from <= to <= run.minutes.size
  claim pump_cost_in(run, from, to) + backup_cost_in(run, from, to)
    == run.costs[to] - run.costs[from]

  if to > from { heaters_share_the_cost(run, from, to - 1) }
}

pub fn Run.minutes_in(self, mode: Mode) -> Int { @minutes.count(minute => minute.mode == mode) }

// No minute is left out of the modes, or counted in two of them.
pub proof fn modes_fill_the_night(run: Run) {
  claim run.minutes.size
    == run.minutes_in(:off)
      + run.minutes_in(:pump)
      + run.minutes_in(:pump_and_backup)
      + run.minutes_in(:backup)
}
