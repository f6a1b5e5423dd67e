// What the buttons in the table and under the advice do to the sliders.
import ./rules/advice { Advice, Offer, Row }
import ./rules/night { Night }
import ./rules/scenario { Scenario, Temperature }
import ./setup { Setup }
import ./sliders { chosen_plan, has_the_same_choices, with_setting }

// What a row of the table does when its setting is chosen.
pub fn with_latest_plan(setup: Setup, setting: Temperature) -> Setup {
  Setup { ..with_setting(setup, setting), start_time: none }
}

// What its cheapest start does. That's only pinned if it isn't the latest.
pub fn with_cheapest_plan(setup: Setup, row: Row) -> Setup {
  plan = row.cheapest.trial.plan
  if plan == row.latest.trial.plan { return with_latest_plan(setup, plan.setting) }
  Setup { ..with_setting(setup, plan.setting), start_time: setup.scenario().bedtime + plan.start }
}

// What "Show it" and "Try that" do. Only the thermostat is taken from the offer's night, whose
// temperatures have been rounded.
pub fn with_offer(setup: Setup, offer: Offer) -> Setup {
  entered = Scenario { ..setup.entered, recovery: offer.scenario().recovery }
  with_cheapest_plan(Setup { ..setup, entered }, offer.row)
}

// Whatever was on the sliders, the page then plots the very plan that the row named.
pub proof fn a_row_plots_its_plans(setup: Setup, advice: Advice, night: Night, row: Row) {
  require advice.scenario == setup.scenario(), has_the_same_choices(setup, advice)
  require night.scenario == advice.scenario, advice.rows.has(row)

  spec latest = with_latest_plan(setup, row.setting())
  claim latest.scenario() == night.scenario
    and has_the_same_choices(latest, advice)
    and latest.units == setup.units
  claim chosen_plan(latest, night) == row.latest.trial.plan

  spec cheapest = with_cheapest_plan(setup, row)
  claim cheapest.scenario() == night.scenario
    and has_the_same_choices(cheapest, advice)
    and cheapest.units == setup.units
  claim chosen_plan(cheapest, night) == row.cheapest.trial.plan
}

// So it does for either thermostat's recommendation, and with that thermostat.
pub proof fn an_offer_plots_its_plan(setup: Setup, advice: Advice, night: Night, offer: Offer) {
  require advice.scenario == setup.scenario()
    or advice.scenario == setup.scenario().with_other_thermostat()
  require has_the_same_choices(setup, advice),
    night.scenario == advice.scenario,
    advice.cheapest == offer

  spec shown = with_offer(setup, offer)
  claim shown.scenario() == offer.scenario() == night.scenario
    and has_the_same_choices(shown, advice)
    and shown.units == setup.units
  claim chosen_plan(shown, night) == offer.plan()
}
