// Tries one night setting with every start that can be set, from bedtime to wake-up.
import ./night { Night }
import ./plan {
  Plan, cost_under, full_cost, is_warm_at_wake_up, most_cost_in_a_minute, room_under, steady_plan,
}
import ./run { Run }
import ./scenario { Scenario, Temperature }
import ./spacing { Spacing }
import ./warm_up { alike_until_start, is_latest_start }

// What a plan costs, or none if it misses the wake-up temperature.
pub spec fn is_cost_if_warm(scenario: Scenario, plan: Plan, found: Int?) -> Bool {
  match found {
    some(cost) => is_warm_at_wake_up(scenario, plan) and cost == full_cost(scenario, plan)
    none => not is_warm_at_wake_up(scenario, plan)
  }
}

// A start that can't be set has no cost either.
spec fn is_cost_if_usable(scenario: Scenario, spacing: Spacing, plan: Plan, found: Int?) -> Bool {
  if spacing.allows(plan.start) { is_cost_if_warm(scenario, plan, found) } else { found is none }
}

// `cooling` stays turned down until wake-up, and `costs` has an item for each minute.
pub type Starts { pub readonly cooling: Run, pub readonly spacing: Spacing, costs: List<Int?> }
  claim @cooling.plan.start == @cooling.scenario.wake_minute() == @costs.size - 1
  claim every start, cost in @costs {
    is_cost_if_usable(
      @cooling.scenario,
      @spacing,
      Plan { setting: @cooling.plan.setting, start },
      cost,
    )
  }

// No start is passed over, since neither warmth nor cost rises evenly with it: a colder room may
// call the backup. `neighbor` is another setting's starts, which only saves time.
pub fn try_every_start(
  night: Night,
  steady: Run,
  spacing: Spacing,
  setting: Temperature,
  neighbor: Starts?,
) -> Starts {
  proved require is_warm_baseline(night, steady)
  proved require if neighbor is some(other) {
    other.cooling.scenario == night.scenario and other.spacing == spacing
  }

  claim result.cooling.scenario == night.scenario and result.cooling.plan.setting == setting
  claim result.spacing == spacing

  // All these plans are alike until they start warming up, so that part is only worked out once.
  cooling = Run(night, Plan { setting, start: night.wake_minute() })
  var costs = List<Int?>()
  for start in 0..night.wake_minute() + 1 {
    invariant costs.size == start
    invariant every tried, cost in costs {
      is_cost_if_usable(night.scenario, spacing, Plan { setting, start: tried }, cost)
    }

    if not spacing.allows(start) {
      costs.push(none)
      continue
    }

    proof alike_until_start(night.scenario, setting, start, start)

    // Until the house has cooled to one of them, two settings make no difference.
    if neighbor is some(other) and are_alike_at(cooling, other.cooling, start) {
      spec twin = Plan { setting: other.cooling.plan.setting, start }
      proof alike_until_start(night.scenario, twin.setting, start, start)
      proof go_on_alike(night.scenario, Plan { setting, start }, twin, start, night.wake_minute())
      proof go_on_alike(
        night.scenario,
        Plan { setting, start },
        twin,
        start,
        night.scenario.end_minute(),
      )
      costs.push(other.costs[start])
    } else {
      costs.push(cost_if_warm(night, steady, cooling, start))
    }
  }

  Starts { cooling, spacing, costs }
}

pub spec fn is_warm_baseline(night: Night, steady: Run) -> Bool {
  steady.scenario == night.scenario
    and steady.plan == steady_plan(night.scenario)
    and is_warm_at_wake_up(night.scenario, steady.plan)
}

fn are_alike_at(first: Run, second: Run, minute: Int) -> Bool {
  first.room_at(minute) == second.room_at(minute) and first.costs[minute] == second.costs[minute]
}

// The warm-up is only followed until it's over. The rest is holding steady, whose cost is known.
fn cost_if_warm(night: Night, steady: Run, cooling: Run, start: Int) -> Int? {
  proved require is_warm_baseline(night, steady) and 0 <= start <= night.wake_minute()
  proved require cooling.scenario == night.scenario and cooling.plan.start == night.wake_minute()

  spec plan = Plan { setting: cooling.plan.setting, start }
  claim is_cost_if_warm(night.scenario, plan, result)

  proof alike_until_start(night.scenario, plan.setting, start, start)
  (wake, end) = (night.wake_minute(), night.scenario.end_minute())
  warm = night.scenario.comfortable_warmth()
  var room = cooling.room_at(start), cost = cooling.costs[start]
  for minute in start..end {
    invariant room == room_under(night.scenario, plan, minute)
    invariant cost == cost_under(night.scenario, plan, minute)
    invariant 0 <= cost <= minute * most_cost_in_a_minute
    invariant if minute > wake { is_warm_at_wake_up(night.scenario, plan) }

    if room.warmth == warm and room == steady.room_at(minute) {
      proof go_on_alike(night.scenario, plan, steady.plan, minute, max(wake, minute))
      proof go_on_alike(night.scenario, plan, steady.plan, minute, end)
      return cost + (steady.cost() - steady.costs[minute])
    }

    if minute == wake and room.warmth < warm { return none }
    heating = night.live_through(minute, room, night.scenario.comfort)
    room = heating.room_after()
    cost += heating.electricity() * night.prices[minute]
  }

  cost
}

// Two plans that have the same room, and are both done turning down, are alike from then on.
proof fn go_on_alike(scenario: Scenario, first: Plan, second: Plan, from: Int, to: Int) {
  require 0 <= from <= to <= scenario.end_minute()
  require first.start <= from and (second.start <= from or second.setting == scenario.comfort)
  require room_under(scenario, first, from) == room_under(scenario, second, from)
  claim room_under(scenario, first, to) == room_under(scenario, second, to)
  claim cost_under(scenario, first, to) - cost_under(scenario, first, from)
    == cost_under(scenario, second, to) - cost_under(scenario, second, from)

  if to > from { go_on_alike(scenario, first, second, from, to - 1) }
}

spec fn Starts.has_a_warm_one(self) -> Bool {
  is_warm_at_wake_up(@cooling.scenario, Plan { setting: @cooling.plan.setting, start: 0 })
}

// A row needs every start's cost for its cheapest, so its latest is just read off them. Calling
// `latest_start` in warm_up.stet, which says why the sliders need it, would search for it again.
pub fn Starts.latest(self) -> Plan {
  proved require @has_a_warm_one()
  claim result.setting == @cooling.plan.setting
    and is_latest_start(@cooling.scenario, @spacing, result)

  start = @costs.find_last_where(cost => cost is not none) else panic("the first is warm")
  Plan { setting: @cooling.plan.setting, start }
}

// The plan can be set and is warm at wake-up. No other such start costs less, or as much and is
// later.
pub spec fn is_cheapest_start(scenario: Scenario, spacing: Spacing, plan: Plan) -> Bool {
  0 <= plan.start <= scenario.wake_minute()
    and spacing.allows(plan.start)
    and is_warm_at_wake_up(scenario, plan)
    and every start in 0..=scenario.wake_minute() {
      other = Plan { setting: plan.setting, start }
      if spacing.allows(start) and is_warm_at_wake_up(scenario, other) {
        is_no_worse(scenario, plan, other)
      }
    }
}

// The lower cost before rounding wins. A tie goes to the warmer setting, and then the later start.
pub spec fn is_no_worse(scenario: Scenario, plan: Plan, other: Plan) -> Bool {
  if full_cost(scenario, plan) != full_cost(scenario, other) {
    full_cost(scenario, plan) < full_cost(scenario, other)
  } else if plan.setting != other.setting {
    plan.setting > other.setting
  } else {
    plan.start >= other.start
  }
}

pub fn Starts.cheapest(self) -> Plan {
  proved require @has_a_warm_one()
  claim result.setting == @cooling.plan.setting
    and is_cheapest_start(@cooling.scenario, @spacing, result)

  var best = 0, least = @costs[0] else panic("the first is warm")
  for start, found in @costs {
    invariant 0 <= best <= start and best < @costs.size and @costs[best] == least
    invariant every tried in 0..start {
      if @costs[tried] is some(cost) { least < cost or (least == cost and tried <= best) }
    }

    if found is some(cost) and cost <= least { (best, least) = (start, cost) }
  }

  Plan { setting: @cooling.plan.setting, start: best }
}
