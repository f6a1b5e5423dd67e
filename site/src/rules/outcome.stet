// What there is to tell about one plan, whether or not it's a good one.
import ./comparison { Comparison, can_be_compared, compare, is_baseline_for }
import ./night { Night }
import ./plan { Plan, is_warm_at_wake_up, room_under }
import ./run { Run, steady_run }
import ./scenario { Scenario }
import ./steady { never_turning_down_is_steady }

pub type Outcome {
  pub readonly scenario: Scenario,
  pub readonly steady: Run,
  pub readonly trial: Run,
  pub readonly is_on_time: Bool,
  pub readonly comparison: Comparison?,
}
  claim @trial.scenario == @scenario and is_baseline_for(@steady, @trial)
  claim @is_on_time == is_warm_at_wake_up(@scenario, @trial.plan)
  // A plan that ends level is always compared, and the comparison is of these very runs.
  claim (@comparison is not none) == can_be_compared(@scenario, @trial.plan)
  claim if @comparison is some(pair) { pair.steady == @steady and pair.trial == @trial }

pub fn outcome_of(night: Night, plan: Plan) -> Outcome {
  claim never panics
  claim terminates
  claim result.scenario == night.scenario and result.trial.plan == plan

  (steady, trial) = (steady_run(night), Run(night, plan))
  is_on_time = trial.room_at(night.wake_minute()).warmth >= night.scenario.comfortable_warmth()
  comparison = compare(steady, trial)
  Outcome { scenario: night.scenario, steady, trial, is_on_time, comparison }
}

// Warming up from bedtime on is the same as never turning down.
pub fn Outcome.is_steady(self) -> Bool {
  spec plan = @trial.plan
  claim if result {
    @trial.electricity == @steady.electricity and @trial.cost() == @steady.cost()
  }

  claim if plan.start >= 0 {
    result == every minute in 0..@scenario.end_minute() {
      plan.setting_at(@scenario, minute) == @scenario.comfort
    }
  }

  proof never_turning_down_is_steady(@scenario, @trial.plan, @scenario.end_minute())
  @trial.plan.setting == @scenario.comfort or @trial.plan.start == 0
}

// How many ticks a run is under the wake-up temperature, as a minute begins.
pub fn Outcome.shortfall(self, run: Run, minute: Int) -> Int {
  @scenario.comfort - @scenario.temperature_of(run.room_at(minute).warmth)
}

spec fn Outcome.is_warm_at(self, minute: Int) -> Bool {
  room_under(@scenario, @trial.plan, minute).warmth >= @scenario.comfortable_warmth()
}

// The first minute, from wake-up on, that finds the house warm.
pub fn Outcome.warm_from(self) -> Int? {
  spec wake = @scenario.wake_minute()
  spec end = @scenario.end_minute()
  claim if result is some(minute) { wake <= minute <= end and @is_warm_at(minute) }
  claim every minute in wake..(result else end + 1) { not @is_warm_at(minute) }

  for minute in @scenario.wake_minute()..=@scenario.end_minute() {
    if @shortfall(@trial, minute) <= 0 { return minute }
  }

  none
}
