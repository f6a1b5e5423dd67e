// What there is to tell about one plan, whether or not it's a good one.
import ./comparison { Comparison, compare }
import ./night { Night, Plan, Run, is_warm_at_wake_up }
import ./scenario { Scenario }

pub type Outcome {
  pub readonly scenario: Scenario,
  pub readonly steady: Run,
  pub readonly trial: Run,
  pub readonly is_on_time: Bool,
  pub readonly comparison: Comparison?,
}

pub fn outcome_of(night: Night, plan: Plan) -> Outcome {
  claim result.is_on_time == is_warm_at_wake_up(night.scenario, plan)

  (steady, trial) = (night.steady_run(), night.run(plan))
  is_on_time = trial.room_at(night.wake_minute()).warmth >= night.scenario.comfortable_warmth()
  comparison = compare(steady, trial, night.scenario.price)
  Outcome { scenario: night.scenario, steady, trial, is_on_time, comparison }
}

// Warming up from bedtime on is the same as never turning down.
pub fn Outcome.is_steady(self) -> Bool {
  @trial.plan.setting == @scenario.comfort or @trial.plan.start == 0
}

// How many ticks a run is under the wake-up temperature, as a minute begins.
pub fn Outcome.shortfall(self, run: Run, minute: Int) -> Int {
  @scenario.comfort - @scenario.temperature_of(run.room_at(minute).warmth)
}

// The first minute, from wake-up on, that finds the house warm.
pub fn Outcome.warm_from(self) -> Int? {
  for minute in @scenario.wake_minute()..=@scenario.end_minute() {
    if @shortfall(@trial, minute) <= 0 { return minute }
  }

  none
}
