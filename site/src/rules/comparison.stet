// Sets a plan's bill beside the bill for holding steady. Every saving on the page comes from here.
import ./plan { Plan, ends_as_it_began, full_cost, steady_plan }
import ./run { Run, heat_in, leak_in }
import ./scenario { Scenario }

pub const joules_per_kwh = 3_600_000

// A cost is joules times tenths of a cent for each kWh.
pub const cost_of_a_cent = 10 * joules_per_kwh

// A cost to the nearest cent.
fn cents_for(cost: Int) -> Int {
  claim if cost >= 0 { (result * cost_of_a_cent - cost).abs() <= cost_of_a_cent / 2 }

  (cost + cost_of_a_cent / 2) / cost_of_a_cent
}

// This is what a plan's whole night costs at the prices that were entered, to the nearest cent.
// Half a cent rounds up.
pub spec fn is_bill_for(scenario: Scenario, plan: Plan, cents: Int) -> Bool {
  -18_000_000 < cents * 36_000_000 - full_cost(scenario, plan) <= 18_000_000
}

// The two runs are of one house and night, and the first never turns down.
pub spec fn is_baseline_for(steady: Run, trial: Run) -> Bool {
  steady.scenario == trial.scenario and steady.plan == steady_plan(trial.scenario)
}

pub spec fn can_be_compared(scenario: Scenario, plan: Plan) -> Bool {
  ends_as_it_began(scenario, plan) and ends_as_it_began(scenario, steady_plan(scenario))
}

pub type Comparison { pub readonly steady: Run, pub readonly trial: Run }
  claim is_baseline_for(@steady, @trial)
  // Both plans begin and end at one temperature, and cover the same minutes.
  claim @trial.warmth_at_bedtime == @steady.warmth_at_bedtime
  claim @trial.warmth_at_end == @trial.warmth_at_bedtime == @steady.warmth_at_end
  claim @trial.minutes.size == @steady.minutes.size

pub fn compare(take steady: Run, take trial: Run) -> Comparison? {
  proved require is_baseline_for(steady, trial)
  claim (result is not none) == can_be_compared(trial.scenario, trial.plan)
  claim if result is some(pair) { pair.steady == steady and pair.trial == trial }

  if not (ends_level(steady) and ends_level(trial)) { return none }
  Comparison { steady, trial }
}

fn ends_level(run: Run) -> Bool { run.warmth_at_end == run.warmth_at_bedtime }

// No warmth is borrowed: each of the two plans pays for every joule that leaks from its house.
pub proof fn nothing_is_borrowed(pair: Comparison) {
  claim heat_in(pair.trial.minutes) == leak_in(pair.trial.minutes)
  claim heat_in(pair.steady.minutes) == leak_in(pair.steady.minutes)
}

pub fn Comparison.steady_cents(self) -> Int {
  claim never panics
  claim is_bill_for(@trial.scenario, steady_plan(@trial.scenario), result)

  cents_for(@steady.cost())
}

pub fn Comparison.trial_cents(self) -> Int {
  claim never panics
  claim is_bill_for(@trial.scenario, @trial.plan, result)

  cents_for(@trial.cost())
}

// What the plan adds to the bill. A saving is negative.
pub fn Comparison.extra_cents(self) -> Int {
  claim never panics
  claim is_bill_for(@trial.scenario, @trial.plan, @steady_cents() + result)

  // Rounding never turns a loss into a saving, or a saving into a loss.
  claim if result < 0 { @trial.cost() < @steady.cost() }
  claim if result > 0 { @trial.cost() > @steady.cost() }

  @trial_cents() - @steady_cents()
}
