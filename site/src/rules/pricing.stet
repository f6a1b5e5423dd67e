// What prices do to a plan, and what they don't. These are proofs, and none of it runs.
import ./plan { Plan, cost_under, electricity_under, full_cost, full_use, room_under }
import ./scenario { Price, Scenario }

// No electricity is free or charged twice: if the night's prices are all between two others, so is
// what each joule costs.
pub proof fn cost_is_between(scenario: Scenario, plan: Plan, low: Price, high: Price, end: Int) {
  require 0 <= end <= scenario.end_minute()
  require every minute in 0..end { low <= scenario.price_at(scenario.bedtime + minute) <= high }

  spec use = electricity_under(scenario, plan, end)
  claim use * low <= cost_under(scenario, plan, end) <= use * high

  if end > 0 { cost_is_between(scenario, plan, low, high, end - 1) }
}

// With no changes, a plan's cost is all its electricity at the one price.
pub proof fn one_price_is_charged_throughout(scenario: Scenario, plan: Plan) {
  require scenario.price_changes.is_empty()
  claim full_cost(scenario, plan) == full_use(scenario, plan) * scenario.price

  cost_is_between(scenario, plan, scenario.price, scenario.price, scenario.end_minute())
}

// Prices change nothing that the house does, and so no latest start.
pub proof fn prices_only_change_the_bill(
  scenario: Scenario,
  other: Scenario,
  plan: Plan,
  minute: Int,
) {
  require other == Scenario { ..scenario, price: other.price, price_changes: other.price_changes }
  require 0 <= minute <= scenario.end_minute()
  claim room_under(other, plan, minute) == room_under(scenario, plan, minute)
  claim electricity_under(other, plan, minute) == electricity_under(scenario, plan, minute)

  if minute > 0 {
    prices_only_change_the_bill(scenario, other, plan, minute - 1)
  }
}
