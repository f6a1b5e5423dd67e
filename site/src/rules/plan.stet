// What a plan is, and what it means. The spec functions here are slow and plain, and never run.
// Every claim about a plan's warmth or its cost is put in their terms.
import ./conditions { conditions_at }
import ./scenario { Scenario, Temperature }
import ./thermostat { Minute, Room, heat_for_a_minute, most_heat_in_a_minute }

// Turn down to `setting` at bedtime, and back up `start` minutes later.
pub data Plan { setting: Temperature, start: Int }

// The plan that never turns down, which the others are compared with.
pub fn steady_plan(scenario: Scenario) -> Plan {
  Plan { setting: scenario.comfort, start: scenario.wake_minute() }
}

pub fn Plan.setting_at(self, scenario: Scenario, minute: Int) -> Temperature {
  if minute < @start { @setting } else { scenario.comfort }
}

// What a plan means: the room as a minute begins. The charts and the search are both held to this.
// Every plan begins at the wake-up temperature.
pub spec fn room_under(scenario: Scenario, plan: Plan, minute: Int) -> Room {
  if minute <= 0 or minute > scenario.end_minute() {
    return Room { warmth: scenario.comfortable_warmth() }
  }

  (now, setting) = (conditions_at(scenario, minute - 1), plan.setting_at(scenario, minute - 1))
  heat_for_a_minute(scenario, now, room_under(scenario, plan, minute - 1), setting).room_after()
}

// All that happens in one of a plan's minutes.
pub spec fn minute_under(scenario: Scenario, plan: Plan, minute: Int) -> Minute {
  require 0 <= minute < scenario.end_minute()

  (now, setting) = (conditions_at(scenario, minute), plan.setting_at(scenario, minute))
  heat_for_a_minute(scenario, now, room_under(scenario, plan, minute), setting)
}

pub spec fn is_warm_at_wake_up(scenario: Scenario, plan: Plan) -> Bool {
  room_under(scenario, plan, scenario.wake_minute()).warmth >= scenario.comfortable_warmth()
}

pub spec fn ends_as_it_began(scenario: Scenario, plan: Plan) -> Bool {
  room_under(scenario, plan, scenario.end_minute()).warmth == scenario.comfortable_warmth()
}

// The electricity that a plan uses in its first `end` minutes.
pub spec fn electricity_under(scenario: Scenario, plan: Plan, end: Int) -> Int {
  if end <= 0 or end > scenario.end_minute() { return 0 }
  last = minute_under(scenario, plan, end - 1)
  electricity_under(scenario, plan, end - 1) + last.pump_electricity + last.backup_heat
}

pub spec fn full_use(scenario: Scenario, plan: Plan) -> Int {
  electricity_under(scenario, plan, scenario.end_minute())
}

// What a plan's first `end` minutes cost, with each minute's electricity at that minute's price. A
// cost is joules times a Price, so nothing is rounded until it becomes a bill.
pub spec fn cost_under(scenario: Scenario, plan: Plan, end: Int) -> Int {
  if end <= 0 or end > scenario.end_minute() { return 0 }
  last = minute_under(scenario, plan, end - 1)
  price = scenario.price_at(scenario.bedtime + end - 1)
  cost_under(scenario, plan, end - 1) + (last.pump_electricity + last.backup_heat) * price
}

pub spec fn full_cost(scenario: Scenario, plan: Plan) -> Int {
  cost_under(scenario, plan, scenario.end_minute())
}

// A minute costs no more than this, with both heaters flat out at the highest price.
pub const most_cost_in_a_minute = most_heat_in_a_minute * 2000
