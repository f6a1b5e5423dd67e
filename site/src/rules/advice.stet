// Finds the cheapest night setting.
import ./comparison { Comparison, compare }
import ./night { Night, Plan, ends_as_it_began, full_use, is_warm_at_wake_up, steady_plan }
import ./scenario { Scenario, Temperature }
import ./warm_up { is_latest_start, latest_start }

// A plan is in the running if it warms up as late as it can, and can be compared fairly.
pub spec fn is_candidate(scenario: Scenario, plan: Plan) -> Bool {
  is_latest_start(scenario, plan)
    and ends_as_it_began(scenario, plan)
    and ends_as_it_began(scenario, steady_plan(scenario))
}

spec fn is_true_to(scenario: Scenario, pair: Comparison) -> Bool {
  is_candidate(scenario, pair.trial.plan)
    and pair.trial.electricity == full_use(scenario, pair.trial.plan)
    and pair.steady.electricity == full_use(scenario, steady_plan(scenario))
}

// How a setting does with its latest start, if it has one.
pub fn try_setting(night: Night, setting: Temperature) -> Comparison? {
  claim if result is some(pair) {
    pair.trial.plan.setting == setting and is_true_to(night.scenario, pair)
  }

  claim every start in 0..=night.wake_minute() {
    if is_candidate(night.scenario, Plan { setting, start }) {
      result is some(pair) and pair.trial.plan.start == start
    }
  }

  start = try latest_start(night, setting)
  compare(night.steady_run(), night.run(Plan { setting, start }))
}

pub type Advice {
  // One for each setting that's in the running, in the order of the settings.
  pub readonly candidates: List<Comparison>,
  pub readonly cheapest: Comparison?,
}

// Of settings that tie, the first wins, so pass the warmest first.
pub fn advise(night: Night, settings: [Temperature]) -> Advice {
  // A plan that misses the wake-up temperature is never recommended.
  claim if result.cheapest is some(best) { is_warm_at_wake_up(night.scenario, best.trial.plan) }
  claim if result.cheapest is some(best) {
    settings.has(best.trial.plan.setting) and is_true_to(night.scenario, best)
  }

  // If any plan is in the running, there's a recommendation, and it uses no more than that plan.
  claim every setting in settings {
    every start in 0..=night.wake_minute() {
      if is_candidate(night.scenario, Plan { setting, start }) {
        result.cheapest is some(best)
          and best.trial.electricity <= full_use(night.scenario, Plan { setting, start })
      }
    }
  }

  // If leaving the thermostat alone would do, following the advice never uses more.
  claim if settings.has(night.scenario.comfort)
      and is_warm_at_wake_up(night.scenario, steady_plan(night.scenario)) {
    if result.cheapest is some(best) { best.trial.electricity <= best.steady.electricity }
  }

  var candidates = List<Comparison>()
  for at, setting in settings {
    invariant every pair in candidates {
      settings.has(pair.trial.plan.setting) and is_true_to(night.scenario, pair)
    }

    invariant every tried in settings[..at] {
      every start in 0..=night.wake_minute() {
        if is_candidate(night.scenario, Plan { setting: tried, start }) {
          any pair in candidates { pair.trial.plan == Plan { setting: tried, start } }
        }
      }
    }

    if try_setting(night, setting) is some(pair) { candidates.push(pair) }
  }

  Advice { cheapest: candidates.min_by(pair => pair.trial.electricity), candidates }
}
