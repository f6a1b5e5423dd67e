// Finds the cheapest night setting.
import ./comparison { Comparison, can_be_compared, compare }
import ./night { Night, Plan, ends_as_it_began, full_cost, is_warm_at_wake_up, steady_plan }
import ./scenario { Scenario, Temperature }
import ./settings { Step, is_on_offer, night_settings }
import ./steady { is_setback, never_turning_down_is_steady, rejoins_steady, steady_is_warmest }
import ./warm_up { is_latest_start, latest_start }

// A plan is in the running if it warms up as late as it can, and can be compared fairly.
pub spec fn is_candidate(scenario: Scenario, plan: Plan) -> Bool {
  is_latest_start(scenario, plan) and can_be_compared(scenario, plan)
}

// The plan is warm at wake-up, and back where it began by the end.
pub spec fn works(scenario: Scenario, plan: Plan) -> Bool {
  is_warm_at_wake_up(scenario, plan) and ends_as_it_began(scenario, plan)
}

pub spec fn can_hold_steady(scenario: Scenario) -> Bool { works(scenario, steady_plan(scenario)) }

// A setback that's warm at wake-up works just when holding steady does. So where holding steady
// fails, no start and no setting can work.
pub proof fn works_only_if_steady_does(scenario: Scenario, plan: Plan) {
  require is_setback(scenario, plan)
  claim works(scenario, plan) == (is_warm_at_wake_up(scenario, plan) and can_hold_steady(scenario))

  steady_is_warmest(scenario, plan, scenario.wake_minute())
  if is_warm_at_wake_up(scenario, plan) { rejoins_steady(scenario, plan, scenario.end_minute()) }
}

// How a setting does with its latest start.
fn try_setting(night: Night, setting: Temperature) -> Comparison? {
  proved require setting <= night.scenario.comfort
  claim (result is not none) == can_hold_steady(night.scenario)
  claim if result is some(pair) {
    pair.trial.scenario == night.scenario
      and pair.trial.plan.setting == setting
      and is_candidate(night.scenario, pair.trial.plan)
  }

  // Starting at once is holding steady, so if that's warm at wake-up, there's a latest start.
  proof never_turning_down_is_steady(
    night.scenario,
    Plan { setting, start: 0 },
    night.wake_minute(),
  )
  plan = Plan { setting, start: try latest_start(night, setting) }
  proof works_only_if_steady_does(night.scenario, plan)
  compare(night.steady_run(), night.run(plan))
}

// A plan that the page may put forward. Nothing else can be recommended.
pub type Offer { pub readonly pair: Comparison }
  // A plan that misses the wake-up temperature is never recommended.
  claim is_warm_at_wake_up(@pair.trial.scenario, @pair.trial.plan)
  claim is_candidate(@pair.trial.scenario, @pair.trial.plan)
  // It's either to leave the thermostat alone, or a setback that really costs less than that.
  claim @pair.trial.plan == @pair.steady.plan or @pair.trial.cost() < @pair.steady.cost()

pub fn Offer.plan(self) -> Plan { @pair.trial.plan }

pub fn Offer.is_steady(self) -> Bool { @plan() == @pair.steady.plan }

// The page prints this without a sign.
pub fn Offer.saved_cents(self) -> Int {
  claim never panics
  claim result >= 0 and result == @pair.steady_cents() - @pair.trial_cents()

  -@pair.extra_cents()
}

pub type Advice {
  pub readonly scenario: Scenario,
  pub readonly step: Step,
  pub readonly candidates: List<Comparison>,
  pub readonly cheapest: Offer?,
}
  // Each row of the table is a setting on offer, and is warm at wake-up with its latest start.
  claim every pair in @candidates { is_row(@scenario, @step, pair) }
  // Unless the heaters can't hold the house at all, every setting has one row, the warmest first.
  claim is_in_order(@candidates)
  claim every setting: Temperature {
    if can_hold_steady(@scenario) and is_on_offer(@scenario, @step, setting) {
      any pair in @candidates { pair.trial.plan.setting == setting }
    }
  }
  claim (@cheapest is not none) == can_hold_steady(@scenario)
  claim @candidates.is_empty() == (@cheapest is none)
  // The recommendation is the row that costs least, and a tie goes to the warmer setting.
  claim if @cheapest is some(best) {
    @candidates.has(best.pair) and every pair in @candidates { is_no_worse(best.pair, pair) }
  }

pub spec fn is_row(scenario: Scenario, step: Step, pair: Comparison) -> Bool {
  pair.trial.scenario == scenario
    and is_on_offer(scenario, step, pair.trial.plan.setting)
    and is_candidate(scenario, pair.trial.plan)
}

spec fn is_in_order(rows: [Comparison]) -> Bool {
  every later in 0..rows.size {
    every earlier in 0..later {
      rows[earlier].trial.plan.setting > rows[later].trial.plan.setting
    }
  }
}

spec fn is_no_worse(best: Comparison, other: Comparison) -> Bool {
  best.trial.cost() < other.trial.cost()
    or (best.trial.cost() == other.trial.cost()
      and best.trial.plan.setting >= other.trial.plan.setting)
}

pub fn advise(night: Night, step: Step) -> Advice {
  claim never panics
  claim terminates
  claim result.scenario == night.scenario and result.step == step

  settings = night_settings(night.scenario, step)
  var candidates = List<Comparison>()
  for at, setting in settings {
    invariant candidates.size == if can_hold_steady(night.scenario) { at } else { 0 }
    invariant every index, pair in candidates {
      pair.trial.plan.setting == settings[index] and is_row(night.scenario, step, pair)
    }

    if try_setting(night, setting) is some(pair) { candidates.push(pair) }
  }

  // The first row is holding steady, and the first of several that tie wins.
  cheapest = candidates.min_by(pair => pair.trial.cost()).map(pair => Offer { pair })
  Advice { scenario: night.scenario, step, candidates, cheapest }
}

// If any plan is in the running, it has a row, and the recommendation costs no more than it does.
pub proof fn no_candidate_is_passed_over(advice: Advice, plan: Plan) {
  require is_on_offer(advice.scenario, advice.step, plan.setting),
    is_candidate(advice.scenario, plan)
  claim any pair in advice.candidates { pair.trial.plan == plan }
  claim advice.cheapest is some(best) and best.pair.trial.cost() <= full_cost(advice.scenario, plan)

  works_only_if_steady_does(advice.scenario, plan)
}
