// Everything that someone has chosen on the page.
import ./rules/advice { Advice, Offer, Row, no_candidate_is_passed_over }
import ./rules/night { Night, Plan }
import ./rules/outcome { Outcome }
import ./rules/scenario { Scenario, Temperature, ticks_per_celsius }
import ./rules/settings { is_on_offer, night_settings }
import ./rules/steady { is_setback }
import ./rules/warm_up { is_late_from, is_latest_start, latest_start }
import ./units { Units }

pub data Setup {
  scenario: Scenario = Scenario {},
  units: Units = :metric,
  // These two are kept as they were chosen, and are fitted to the scenario only when they're used.
  // So a slider that's dragged away and back leaves the plan as it was.
  setting: Temperature = 16 * ticks_per_celsius,
  // This is in minutes since noon, or none for as late as possible.
  start_time: Int? = none,
}

pub fn Setup.settings(self) -> List<Temperature> { night_settings(@scenario, @units.click) }

pub fn Setup.nearest_setting(self) -> Temperature {
  claim is_on_offer(@scenario, @units.click, result)
  claim if is_on_offer(@scenario, @units.click, @setting) { result == @setting }
  claim every other: Temperature {
    if is_on_offer(@scenario, @units.click, other) {
      (result - @setting).abs() <= (other - @setting).abs()
    }
  }

  @settings().min_by(offered => (offered - @setting).abs()) else panic("there's always a setting")
}

pub fn Setup.plan(self, night: Night) -> Plan {
  require night.scenario == @scenario
  claim never panics
  claim terminates
  claim is_setback(@scenario, result) and result.setting == @nearest_setting()
  claim match @start_time {
    some(time) => if @scenario.bedtime <= time <= @scenario.wake_up {
      @scenario.bedtime + result.start == time
    }
    none => is_latest_start(@scenario, :minute, result)
      or is_late_from(@scenario, :minute, result.setting, 0)
  }

  setting = @nearest_setting()
  start = match @start_time {
    some(time) => time.clamp(@scenario.bedtime, @scenario.wake_up) - @scenario.bedtime
    // If no start is early enough, the nearest miss is to start at once.
    none => latest_start(night, :minute, setting) else 0
  }

  Plan { setting, start }
}

// What a row of the table does when its setting is chosen.
pub fn Setup.with_latest_plan(self, setting: Temperature) -> Setup {
  Setup { ..self, setting, start_time: none }
}

// What its cheapest start does. That's only pinned if it isn't the latest.
pub fn Setup.with_cheapest_plan(self, row: Row) -> Setup {
  plan = row.cheapest.trial.plan
  if plan == row.latest.trial.plan { return @with_latest_plan(plan.setting) }
  Setup { ..self, setting: plan.setting, start_time: @scenario.bedtime + plan.start }
}

// What "Show it" and "Try that" do.
pub fn Setup.showing(self, offer: Offer) -> Setup {
  scenario = Scenario { ..@scenario, recovery: offer.scenario().recovery }
  Setup { ..self, scenario }.with_cheapest_plan(offer.row)
}

// Whatever was on the sliders, the page then plots the very plan that the row named.
pub proof fn a_row_plots_its_plans(setup: Setup, advice: Advice, night: Night, row: Row) {
  require advice.scenario == setup.scenario, advice.step == setup.units.click
  require night.scenario == advice.scenario, advice.rows.has(row)

  spec latest = setup.with_latest_plan(row.setting())
  claim latest.scenario == night.scenario and latest.units == setup.units
  claim latest.plan(night) == row.latest.trial.plan

  spec cheapest = setup.with_cheapest_plan(row)
  claim cheapest.scenario == night.scenario and cheapest.units == setup.units
  claim cheapest.plan(night) == row.cheapest.trial.plan
}

// So it does for either thermostat's recommendation, and with that thermostat.
pub proof fn an_offer_plots_its_plan(setup: Setup, advice: Advice, night: Night, offer: Offer) {
  require advice.scenario == setup.scenario
    or advice.scenario == setup.scenario.with_other_thermostat()
  require advice.step == setup.units.click,
    night.scenario == advice.scenario,
    advice.cheapest == offer

  spec shown = setup.showing(offer)
  claim shown.scenario == offer.scenario() == night.scenario and shown.units == setup.units
  claim shown.plan(night) == offer.plan()
}

// Nobody can find a plan on the sliders that's warm at wake-up, ends level and has a lower bill.
pub proof fn the_sliders_never_beat_the_advice(
  setup: Setup,
  advice: Advice,
  night: Night,
  own: Outcome,
) {
  require advice.scenario == setup.scenario, advice.step == setup.units.click
  require night.scenario == setup.scenario, own.scenario == setup.scenario
  require own.trial.plan == setup.plan(night)
  claim if own.is_on_time and own.comparison is some(pair) {
    advice.cheapest is some(best) and best.cents() <= pair.trial_cents()
  }

  if own.is_on_time and own.comparison is some(pair) {
    no_candidate_is_passed_over(advice, own.trial.plan, pair.trial_cents())
  }
}
