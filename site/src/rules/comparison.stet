// Sets a plan's bill beside the bill for holding steady. Every saving on the page comes from here.
import ./night { Plan, Run, ends_as_it_began, full_use, heat_in, leak_in, steady_plan }
import ./scenario { Price, Scenario }

pub const joules_per_kwh = 3_600_000

// What some electricity costs, to the nearest cent.
pub fn cents_for(joules: Int, price: Price) -> Int {
  claim if joules >= 0 {
    (result * 10 * joules_per_kwh - joules * price).abs() <= 5 * joules_per_kwh
  }

  (joules * price + 5 * joules_per_kwh) / (10 * joules_per_kwh)
}

// This is what a plan's whole night costs at the price that was entered, to the nearest cent.
pub spec fn is_bill_for(scenario: Scenario, plan: Plan, cents: Int) -> Bool {
  (cents * 36_000_000 - full_use(scenario, plan) * scenario.price).abs() <= 18_000_000
}

// The two runs are of one house and night, and the first never turns down.
pub spec fn is_baseline_for(steady: Run, trial: Run) -> Bool {
  steady.scenario == trial.scenario and steady.plan == steady_plan(trial.scenario)
}

pub spec fn can_be_compared(scenario: Scenario, plan: Plan) -> Bool {
  ends_as_it_began(scenario, plan) and ends_as_it_began(scenario, steady_plan(scenario))
}

pub type Comparison { pub readonly steady: Run, pub readonly trial: Run }
  claim is_baseline_for(@steady, @trial)
  // Both plans begin and end at one temperature, and cover the same minutes.
  claim @trial.warmth_at_bedtime == @steady.warmth_at_bedtime
  claim @trial.warmth_at_end == @trial.warmth_at_bedtime == @steady.warmth_at_end
  claim @trial.minutes.size == @steady.minutes.size

pub fn compare(take steady: Run, take trial: Run) -> Comparison? {
  proved require is_baseline_for(steady, trial)
  claim (result is not none) == can_be_compared(trial.scenario, trial.plan)
  claim if result is some(pair) { pair.steady == steady and pair.trial == trial }

  if not (ends_level(steady) and ends_level(trial)) { return none }
  Comparison { steady, trial }
}

fn ends_level(run: Run) -> Bool { run.warmth_at_end == run.warmth_at_bedtime }

// No warmth is borrowed: each of the two plans pays for every joule that leaks from its house.
pub proof fn nothing_is_borrowed(pair: Comparison) {
  claim heat_in(pair.trial.minutes) == leak_in(pair.trial.minutes)
  claim heat_in(pair.steady.minutes) == leak_in(pair.steady.minutes)
}

fn Comparison.cents(self, joules: Int) -> Int { cents_for(joules, @trial.scenario.price) }

pub fn Comparison.steady_cents(self) -> Int {
  claim never panics
  claim is_bill_for(@trial.scenario, steady_plan(@trial.scenario), result)

  @cents(@steady.electricity)
}

pub fn Comparison.trial_cents(self) -> Int {
  claim never panics
  claim is_bill_for(@trial.scenario, @trial.plan, result)

  @cents(@trial.electricity)
}

// What the plan adds to the bill. A saving is negative.
pub fn Comparison.extra_cents(self) -> Int {
  claim never panics
  claim is_bill_for(@trial.scenario, @trial.plan, @steady_cents() + result)

  // Rounding never turns a loss into a saving, or a saving into a loss.
  claim if result < 0 { @trial.electricity < @steady.electricity }
  claim if result > 0 { @trial.electricity > @steady.electricity }

  @trial_cents() - @steady_cents()
}

// So the plan that uses least has the lowest bill.
pub proof fn less_never_costs_more(thrifty: Comparison, other: Comparison) {
  require thrifty.trial.scenario.price == other.trial.scenario.price
  claim if thrifty.trial.electricity <= other.trial.electricity {
    thrifty.trial_cents() <= other.trial_cents()
  }
}

// The extra cost in three parts: before the warm-up starts, and then from each heater.
pub data Ledger { overnight: Int, morning_pump: Int, morning_backup: Int }

// The cents are less than one away from what the electricity costs. So they're never of the
// opposite sign, and are zero if it is.
spec fn is_within_a_cent(cents: Int, joules: Int, price: Price) -> Bool {
  (cents * 36_000_000 - joules * price).abs() < 36_000_000
}

pub fn Comparison.ledger(self) -> Ledger {
  claim result.overnight + result.morning_pump + result.morning_backup == @extra_cents()

  // Each part is what its own minutes and heaters add, and so is the morning as a whole.
  spec from = @trial.plan.start
  spec price = @trial.scenario.price
  spec pump = @trial.minutes[from..].sum(it => it.pump_electricity)
    - @steady.minutes[from..].sum(it => it.pump_electricity)
  spec backup = @trial.minutes[from..].sum(it => it.backup_heat)
    - @steady.minutes[from..].sum(it => it.backup_heat)
  spec before = @trial.electricity - @steady.electricity - pump - backup
  claim is_within_a_cent(result.overnight, before, price)
  claim is_within_a_cent(result.morning_pump, pump, price)
  claim is_within_a_cent(result.morning_backup, backup, price)
  claim is_within_a_cent(result.morning_pump + result.morning_backup, pump + backup, price)

  start = @trial.plan.start
  extra = @trial.electricity - @steady.electricity
  extra_pump = @trial.pump_electricity_from(start) - @steady.pump_electricity_from(start)
  extra_backup = @trial.backup_from(start) - @steady.backup_from(start)
  extra_morning = extra_pump + extra_backup
  (overnight, morning) =
    divide(@extra_cents(), extra - extra_morning, extra_morning, @trial.scenario.price)
  (morning_pump, morning_backup) = divide(morning, extra_pump, extra_backup, @trial.scenario.price)
  Ledger { overnight, morning_pump, morning_backup }
}

// Divides a rounded cost between two amounts of electricity. Each takes half of the rounding error,
// and is then rounded itself, which leaves both less than a cent out.
fn divide(cents: Int, first: Int, second: Int, price: Price) -> (Int, Int) {
  proved require is_within_a_cent(cents, first + second, price)
  claim result.0 + result.1 == cents
  claim is_within_a_cent(result.0, first, price) and is_within_a_cent(result.1, second, price)

  cent = 10 * joules_per_kwh
  error = cents * cent - (first + second) * price
  share = (2 * first * price + error + cent).floor_div(2 * cent)
  (share, cents - share)
}
