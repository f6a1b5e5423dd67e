// "Where the money goes": splits a plan's extra cost by when it's spent, and by which heater.
import ./comparison { Comparison, cost_of_a_cent }
import ./run { Run }

// The extra cost in three parts: before the warm-up starts, and then from each heater.
pub data Ledger { overnight: Int, morning_pump: Int, morning_backup: Int }

// The cents are less than one away from the cost. So they're never of the opposite sign, and are
// zero if it is.
spec fn is_within_a_cent(cents: Int, cost: Int) -> Bool {
  (cents * 36_000_000 - cost).abs() < 36_000_000
}

pub fn ledger_of(pair: Comparison) -> Ledger {
  claim result.overnight + result.morning_pump + result.morning_backup == pair.extra_cents()

  // Each part is what its own minutes and heaters add, and so is the morning as a whole.
  spec from = pair.trial.plan.start
  spec end = pair.trial.minutes.size
  spec pump = pump_cost_in(pair.trial, from, end) - pump_cost_in(pair.steady, from, end)
  spec backup = backup_cost_in(pair.trial, from, end) - backup_cost_in(pair.steady, from, end)
  spec before = pair.trial.costs[from] - pair.steady.costs[from]
  claim is_within_a_cent(result.overnight, before)
  claim is_within_a_cent(result.morning_pump, pump)
  claim is_within_a_cent(result.morning_backup, backup)
  claim is_within_a_cent(result.morning_pump + result.morning_backup, pump + backup)

  start = pair.trial.plan.start
  extra_overnight = pair.trial.costs[start] - pair.steady.costs[start]
  extra_morning = pair.trial.cost() - pair.steady.cost() - extra_overnight
  extra_backup = backup_cost_from(pair.trial, start) - backup_cost_from(pair.steady, start)

  // In both plans, what the backup doesn't account for is the pump's.
  proof heaters_share_the_cost(pair.trial, start, end)
  proof heaters_share_the_cost(pair.steady, start, end)
  (overnight, morning) = divide(pair.extra_cents(), extra_overnight, extra_morning)
  (morning_pump, morning_backup) = divide(morning, extra_morning - extra_backup, extra_backup)
  Ledger { overnight, morning_pump, morning_backup }
}

// Divides a rounded amount between the two costs that make it up. Each takes half of the rounding
// error, and is then rounded itself, which leaves both less than a cent out.
fn divide(cents: Int, first: Int, second: Int) -> (Int, Int) {
  proved require is_within_a_cent(cents, first + second)
  claim result.0 + result.1 == cents
  claim is_within_a_cent(result.0, first) and is_within_a_cent(result.1, second)

  error = cents * cost_of_a_cent - (first + second)
  share = (2 * first + error + cost_of_a_cent).floor_div(2 * cost_of_a_cent)
  (share, cents - share)
}

// What the backup heater costs from a minute on.
fn backup_cost_from(run: Run, start: Int) -> Int {
  require 0 <= start <= run.minutes.size
  claim result == backup_cost_in(run, start, run.minutes.size)

  var cost = 0
  for minute in start..run.minutes.size {
    cost += run.minutes[minute].backup_heat * run.scenario.price_in(minute)
  }

  cost
}

// What each heater costs from the minute `from` until just before the minute `to`.
spec fn pump_cost_in(run: Run, from: Int, to: Int) -> Int {
  if to <= from or not 0 < to <= run.minutes.size { return 0 }
  price = run.scenario.price_at(run.scenario.bedtime + to - 1)
  pump_cost_in(run, from, to - 1) + run.minutes[to - 1].pump_electricity * price
}

spec fn backup_cost_in(run: Run, from: Int, to: Int) -> Int {
  if to <= from or not 0 < to <= run.minutes.size { return 0 }
  price = run.scenario.price_at(run.scenario.bedtime + to - 1)
  backup_cost_in(run, from, to - 1) + run.minutes[to - 1].backup_heat * price
}

proof fn heaters_share_the_cost(run: Run, from: Int, to: Int) {
  require 0 <= from <= to <= run.minutes.size
  claim pump_cost_in(run, from, to) + backup_cost_in(run, from, to)
    == run.costs[to] - run.costs[from]

  if to > from { heaters_share_the_cost(run, from, to - 1) }
}
