// Sets a plan's bill beside the bill for holding steady. Every saving on the page comes from here.
import ./night { Plan, Run, ends_as_it_began, full_cost, heat_in, leak_in, steady_plan }
import ./night { backup_cost_in, heaters_share_the_cost, pump_cost_in }
import ./scenario { Scenario }

pub const joules_per_kwh = 3_600_000

// A cost is joules times tenths of a cent for each kWh.
pub const cost_of_a_cent = 10 * joules_per_kwh

// A cost to the nearest cent.
fn cents_for(cost: Int) -> Int {
  claim if cost >= 0 { (result * cost_of_a_cent - cost).abs() <= cost_of_a_cent / 2 }

  (cost + cost_of_a_cent / 2) / cost_of_a_cent
}

// This is what a plan's whole night costs at the prices that were entered, to the nearest cent.
// Half a cent rounds up.
pub spec fn is_bill_for(scenario: Scenario, plan: Plan, cents: Int) -> Bool {
  -18_000_000 < cents * 36_000_000 - full_cost(scenario, plan) <= 18_000_000
}

// The two runs are of one house and night, and the first never turns down.
pub spec fn is_baseline_for(steady: Run, trial: Run) -> Bool {
  steady.scenario == trial.scenario and steady.plan == steady_plan(trial.scenario)
}

pub spec fn can_be_compared(scenario: Scenario, plan: Plan) -> Bool {
  ends_as_it_began(scenario, plan) and ends_as_it_began(scenario, steady_plan(scenario))
}

pub type Comparison { pub readonly steady: Run, pub readonly trial: Run }
  claim is_baseline_for(@steady, @trial)
  // Both plans begin and end at one temperature, and cover the same minutes.
  claim @trial.warmth_at_bedtime == @steady.warmth_at_bedtime
  claim @trial.warmth_at_end == @trial.warmth_at_bedtime == @steady.warmth_at_end
  claim @trial.minutes.size == @steady.minutes.size

pub fn compare(take steady: Run, take trial: Run) -> Comparison? {
  proved require is_baseline_for(steady, trial)
  claim (result is not none) == can_be_compared(trial.scenario, trial.plan)
  claim if result is some(pair) { pair.steady == steady and pair.trial == trial }

  if not (ends_level(steady) and ends_level(trial)) { return none }
  Comparison { steady, trial }
}

fn ends_level(run: Run) -> Bool { run.warmth_at_end == run.warmth_at_bedtime }

// No warmth is borrowed: each of the two plans pays for every joule that leaks from its house.
pub proof fn nothing_is_borrowed(pair: Comparison) {
  claim heat_in(pair.trial.minutes) == leak_in(pair.trial.minutes)
  claim heat_in(pair.steady.minutes) == leak_in(pair.steady.minutes)
}

pub fn Comparison.steady_cents(self) -> Int {
  claim never panics
  claim is_bill_for(@trial.scenario, steady_plan(@trial.scenario), result)

  cents_for(@steady.cost())
}

pub fn Comparison.trial_cents(self) -> Int {
  claim never panics
  claim is_bill_for(@trial.scenario, @trial.plan, result)

  cents_for(@trial.cost())
}

// What the plan adds to the bill. A saving is negative.
pub fn Comparison.extra_cents(self) -> Int {
  claim never panics
  claim is_bill_for(@trial.scenario, @trial.plan, @steady_cents() + result)

  // Rounding never turns a loss into a saving, or a saving into a loss.
  claim if result < 0 { @trial.cost() < @steady.cost() }
  claim if result > 0 { @trial.cost() > @steady.cost() }

  @trial_cents() - @steady_cents()
}

// The extra cost in three parts: before the warm-up starts, and then from each heater.
pub data Ledger { overnight: Int, morning_pump: Int, morning_backup: Int }

// The cents are less than one away from the cost. So they're never of the opposite sign, and are
// zero if it is.
spec fn is_within_a_cent(cents: Int, cost: Int) -> Bool {
  (cents * 36_000_000 - cost).abs() < 36_000_000
}

pub fn Comparison.ledger(self) -> Ledger {
  claim result.overnight + result.morning_pump + result.morning_backup == @extra_cents()

  // Each part is what its own minutes and heaters add, and so is the morning as a whole.
  spec from = @trial.plan.start
  spec end = @trial.minutes.size
  spec pump = pump_cost_in(@trial, from, end) - pump_cost_in(@steady, from, end)
  spec backup = backup_cost_in(@trial, from, end) - backup_cost_in(@steady, from, end)
  spec before = @trial.costs[from] - @steady.costs[from]
  claim is_within_a_cent(result.overnight, before)
  claim is_within_a_cent(result.morning_pump, pump)
  claim is_within_a_cent(result.morning_backup, backup)
  claim is_within_a_cent(result.morning_pump + result.morning_backup, pump + backup)

  start = @trial.plan.start
  extra_overnight = @trial.costs[start] - @steady.costs[start]
  extra_morning = @trial.cost() - @steady.cost() - extra_overnight
  extra_backup = @trial.backup_cost_from(start) - @steady.backup_cost_from(start)

  // In both plans, what the backup doesn't account for is the pump's.
  proof heaters_share_the_cost(@trial, start, end)
  proof heaters_share_the_cost(@steady, start, end)
  (overnight, morning) = divide(@extra_cents(), extra_overnight, extra_morning)
  (morning_pump, morning_backup) = divide(morning, extra_morning - extra_backup, extra_backup)
  Ledger { overnight, morning_pump, morning_backup }
}

// Divides a rounded amount between the two costs that make it up. Each takes half of the rounding
// error, and is then rounded itself, which leaves both less than a cent out.
fn divide(cents: Int, first: Int, second: Int) -> (Int, Int) {
  proved require is_within_a_cent(cents, first + second)
  claim result.0 + result.1 == cents
  claim is_within_a_cent(result.0, first) and is_within_a_cent(result.1, second)

  error = cents * cost_of_a_cent - (first + second)
  share = (2 * first + error + cost_of_a_cent).floor_div(2 * cost_of_a_cent)
  (share, cents - share)
}
