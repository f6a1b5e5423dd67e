// Everything that someone has chosen on the page.
import ./rounding { as_shown }
import ./rules/advice { Advice, Offer, Row, no_candidate_is_passed_over }
import ./rules/night { Night, Plan }
import ./rules/outcome { Outcome }
import ./rules/scenario { Scenario, Temperature, ticks_per_celsius }
import ./rules/settings { is_on_offer, night_settings }
import ./rules/spacing { Spacing }
import ./rules/steady { is_setback }
import ./rules/warm_up { is_late_from, is_latest_start, latest_start }
import ./units { Units }

pub data Setup {
  // This is what the form edits and a link holds. A switch of units leaves it alone, so that
  // switching back restores it. Never store a temperature from `scenario()` here.
  entered: Scenario = Scenario {},
  units: Units = :metric,
  spacing: Spacing = :minute,
  // These two are kept as they were chosen, and are fitted to the rest only when they're used. So a
  // slider that's dragged away and back, or a box that's ticked and unticked, leaves the plan as it
  // was.
  setting: Temperature = 16 * ticks_per_celsius,
  // This is in minutes since noon, or none for as late as possible.
  start_time: Int? = none,
}

// The night that every answer is worked out from. It differs from `entered` only in its
// temperatures, which are just as their boxes show them.
pub fn Setup.scenario(self) -> Scenario {
  claim never panics
  claim terminates
  claim result == as_shown(@entered, @units)

  as_shown(@entered, @units)
}

pub fn Setup.settings(self) -> List<Temperature> { night_settings(@scenario(), @units.click) }

pub fn Setup.nearest_setting(self) -> Temperature {
  claim is_on_offer(@scenario(), @units.click, result)
  claim if is_on_offer(@scenario(), @units.click, @setting) { result == @setting }
  claim every other: Temperature {
    if is_on_offer(@scenario(), @units.click, other) {
      (result - @setting).abs() <= (other - @setting).abs()
    }
  }

  @settings().min_by(offered => (offered - @setting).abs()) else panic("there's always a setting")
}

pub fn Setup.plan(self, night: Night) -> Plan {
  require night.scenario == @scenario()
  claim never panics
  claim terminates
  claim is_setback(@scenario(), result) and result.setting == @nearest_setting()

  spec on_the_clock = @entered.bedtime + result.start
  claim if @spacing == :quarter_hour { on_the_clock % 15 == 0 }
  claim match @start_time {
    some(time) => if @entered.bedtime <= time <= @entered.wake_up {
      if @spacing == :minute { on_the_clock == time } else { (on_the_clock - time).abs() <= 7 }
    }
    none => is_latest_start(@scenario(), @spacing, result)
      or is_late_from(@scenario(), @spacing, result.setting, 0)
  }

  setting = @nearest_setting()
  start = match @start_time {
    some(time) =>
      @spacing.nearest(time.clamp(@entered.bedtime, @entered.wake_up) - @entered.bedtime)
    // If no start is early enough, the nearest miss is to start at once.
    none => latest_start(night, @spacing, setting) else 0
  }

  Plan { setting, start }
}

// Holding steady is kept as the wake-up temperature that was entered, so that it's still holding
// steady in the other scale.
pub fn Setup.with_setting(self, setting: Temperature) -> Setup {
  claim if setting == @scenario().comfort {
    every units: Units {
      Setup { ..result, units }.nearest_setting() == Setup { ..result, units }.scenario().comfort
    }
  }

  Setup { ..self, setting: if setting == @scenario().comfort { @entered.comfort } else { setting } }
}

// What a row of the table does when its setting is chosen.
pub fn Setup.with_latest_plan(self, setting: Temperature) -> Setup {
  Setup { ..@with_setting(setting), start_time: none }
}

// What its cheapest start does. That's only pinned if it isn't the latest.
pub fn Setup.with_cheapest_plan(self, row: Row) -> Setup {
  plan = row.cheapest.trial.plan
  if plan == row.latest.trial.plan { return @with_latest_plan(plan.setting) }
  Setup { ..@with_setting(plan.setting), start_time: @entered.bedtime + plan.start }
}

// What "Show it" and "Try that" do.
pub fn Setup.showing(self, offer: Offer) -> Setup {
  entered = Scenario { ..@entered, recovery: offer.scenario().recovery }
  Setup { ..self, entered }.with_cheapest_plan(offer.row)
}

// The advice chooses among the same settings and starts as the sliders do.
pub spec fn has_the_same_choices(setup: Setup, advice: Advice) -> Bool {
  advice.click == setup.units.click and advice.spacing == setup.spacing
}

// Whatever was on the sliders, the page then plots the very plan that the row named.
pub proof fn a_row_plots_its_plans(setup: Setup, advice: Advice, night: Night, row: Row) {
  require advice.scenario == setup.scenario(), has_the_same_choices(setup, advice)
  require night.scenario == advice.scenario, advice.rows.has(row)

  spec latest = setup.with_latest_plan(row.setting())
  claim latest.scenario() == night.scenario
    and has_the_same_choices(latest, advice)
    and latest.units == setup.units
  claim latest.plan(night) == row.latest.trial.plan

  spec cheapest = setup.with_cheapest_plan(row)
  claim cheapest.scenario() == night.scenario
    and has_the_same_choices(cheapest, advice)
    and cheapest.units == setup.units
  claim cheapest.plan(night) == row.cheapest.trial.plan
}

// So it does for either thermostat's recommendation, and with that thermostat.
pub proof fn an_offer_plots_its_plan(setup: Setup, advice: Advice, night: Night, offer: Offer) {
  require advice.scenario == setup.scenario()
    or advice.scenario == setup.scenario().with_other_thermostat()
  require has_the_same_choices(setup, advice),
    night.scenario == advice.scenario,
    advice.cheapest == offer

  spec shown = setup.showing(offer)
  claim shown.scenario() == offer.scenario() == night.scenario
    and has_the_same_choices(shown, advice)
    and shown.units == setup.units
  claim shown.plan(night) == offer.plan()
}

// Nobody can find a plan on the sliders that's warm at wake-up, ends level and has a lower bill.
pub proof fn the_sliders_never_beat_the_advice(
  setup: Setup,
  advice: Advice,
  night: Night,
  own: Outcome,
) {
  require advice.scenario == setup.scenario(), has_the_same_choices(setup, advice)
  require night.scenario == setup.scenario(), own.scenario == setup.scenario()
  require own.trial.plan == setup.plan(night)
  claim if own.is_on_time and own.comparison is some(pair) {
    advice.cheapest is some(best) and best.cents() <= pair.trial_cents()
  }

  if own.is_on_time and own.comparison is some(pair) {
    no_candidate_is_passed_over(advice, own.trial.plan, pair.trial_cents())
  }
}
