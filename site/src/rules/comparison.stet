// Sets a plan's bill beside the bill for holding steady. Every saving on the page comes from here.
import ./night { Run, heat_in, leak_in }
import ./scenario { Price }

pub const joules_per_kwh = 3_600_000

// What some electricity costs, to the nearest cent.
pub fn cents_for(joules: Int, price: Price) -> Int {
  claim if joules >= 0 {
    (result * 10 * joules_per_kwh - joules * price).abs() <= 5 * joules_per_kwh
  }

  (joules * price + 5 * joules_per_kwh) / (10 * joules_per_kwh)
}

pub type Comparison { pub readonly steady: Run, pub readonly trial: Run, price: Price }
  // Both plans begin and end at one temperature, and cover the same minutes.
  claim are_comparable(@steady, @trial)

pub fn are_comparable(steady: Run, trial: Run) -> Bool {
  trial.warmth_at_bedtime == steady.warmth_at_bedtime
    and steady.warmth_at_end == steady.warmth_at_bedtime
    and trial.warmth_at_end == trial.warmth_at_bedtime
    and trial.minutes.size == steady.minutes.size
}

pub fn compare(take steady: Run, take trial: Run, price: Price) -> Comparison? {
  claim (result is not none) == are_comparable(steady, trial)
  claim if result is some(pair) { pair.steady == steady and pair.trial == trial }

  if not are_comparable(steady, trial) { return none }
  Comparison { steady, trial, price }
}

// No warmth is borrowed: each of the two plans pays for every joule that leaks from its house.
pub proof fn nothing_is_borrowed(pair: Comparison) {
  claim heat_in(pair.trial.minutes) == leak_in(pair.trial.minutes)
  claim heat_in(pair.steady.minutes) == leak_in(pair.steady.minutes)
}

pub fn Comparison.steady_cents(self) -> Int { cents_for(@steady.electricity, @price) }

pub fn Comparison.trial_cents(self) -> Int { cents_for(@trial.electricity, @price) }

// What the plan adds to the bill. A saving is negative.
pub fn Comparison.extra_cents(self) -> Int {
  // Rounding never turns a loss into a saving, or a saving into a loss.
  claim if result < 0 { @trial.electricity < @steady.electricity }
  claim if result > 0 { @trial.electricity > @steady.electricity }

  @trial_cents() - @steady_cents()
}

// The extra cost in three parts: before the warm-up starts, and then from each heater.
pub data Ledger { overnight: Int, morning_pump: Int, morning_backup: Int }

pub fn Comparison.ledger(self) -> Ledger {
  claim result.overnight + result.morning_pump + result.morning_backup == @extra_cents()

  // Running totals are rounded, and not the parts, so that the parts add up to the cent.
  start = @trial.plan.start
  overnight = cents_for(@trial.electricity_before(start), @price)
    - cents_for(@steady.electricity_before(start), @price)
  with_pump = cents_for(@trial.electricity - @trial.backup_from(start), @price)
    - cents_for(@steady.electricity - @steady.backup_from(start), @price)

  // A pump that did just the same in both plans isn't charged with a cent of rounding.
  is_pump_alike = @trial.pump_electricity_from(start) == @steady.pump_electricity_from(start)
  morning_pump = if is_pump_alike { 0 } else { with_pump - overnight }
  Ledger { overnight, morning_pump, morning_backup: @extra_cents() - overnight - morning_pump }
}
