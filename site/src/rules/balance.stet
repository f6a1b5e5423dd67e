// Sets the heat that a house needs against what its pump can give, as the weather gets colder.
import ./conditions { conditions_in }
import ./scenario { Outdoor, Scenario, coldest_outdoor, mildest_outdoor, ticks_per_celsius }

// The watts that leak from the house at its wake-up temperature.
pub fn heat_needed(scenario: Scenario, outdoor: Outdoor) -> Int {
  scenario.heat_loss * (scenario.comfort - outdoor) / (10 * ticks_per_celsius)
}

// The mildest weather in which the pump alone can't hold the house, if there is any.
pub fn balance_point(scenario: Scenario) -> Outdoor? {
  for outdoor in reverse coldest_outdoor..=mildest_outdoor {
    if conditions_in(scenario, outdoor).pump_output < heat_needed(scenario, outdoor) {
      return outdoor
    }
  }

  none
}
