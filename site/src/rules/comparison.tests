import ./helpers {
  DrawnChanges, against_steady, at, celsius, paper_night, patient_night, plain_cents, plain_prices,
  weak_night, with_changes, with_drawn_changes,
}
import ./ledger { Ledger, ledger_of }
import ./plan { Plan }
import ./scenario { Scenario }

test "a rushed warm-up costs more than the night saved" {
  pair = against_steady(paper_night, Plan { setting: celsius(18), start: 462 }) else panic("level")

  // Steady is 23 kWh. The plan is off for 151.7 minutes, holds at 1.8 kW for 310.3, rushes at 14 kW
  // for 47, and holds at 2 kW for the last 181, with a little over: 26.32 kWh.
  expect (pair.steady_cents(), pair.trial_cents(), pair.extra_cents()) == (575, 658, 83)
  expect ledger_of(pair) == Ledger { overnight: -152, morning_pump: 39, morning_backup: 196 }
}

test "the same setback saves when the pump warms up alone" {
  plan = Plan { setting: celsius(18), start: 372 }
  pair = against_steady(patient_night, plan) else panic("level")

  // It holds at 1.8 kW for 220.3 minutes, warms at 4 kW for 137.2, and holds for 180.8: 21.78 kWh.
  expect pair.extra_cents() == 545 - 575
  expect ledger_of(pair).morning_backup == 0
}

test "a plan that's late is compared once it has caught up, and not if it hasn't" {
  expect against_steady(patient_night, Plan { setting: celsius(18), start: 510 }) is not none
  expect against_steady(patient_night, Plan { setting: celsius(15), start: 510 }) is none
}

test "nothing is compared if even holding steady ends the morning cold" {
  expect against_steady(weak_night, Plan { setting: celsius(20), start: 510 }) is none
}

fn steady_bill(changes: [(Int, Int)]) -> Int {
  plan = Plan { setting: celsius(20), start: 510 }
  against_steady(with_changes(paper_night, changes), plan)?.steady_cents() else panic("level")
}

test "a change holds from its own minute until the next, and follows the clock" {
  // Holding steady takes 2 kW from 22:00 to 09:30, at $0.25 until the first change.
  expect steady_bill([(at(5), 1000), (at(9), 100)]) == 14 * 25 + 8 * 100 + 10
  expect steady_bill([(at(19), 2000), (at(22), 100)]) == 23 * 10
  expect steady_bill([(at(22, minute: 15), 100)]) == 238
  expect steady_bill([(at(9, minute: 15), 1250)]) == 575 + 50
  expect steady_bill([(at(9, minute: 30), 2000), (at(12, minute: 45), 10)]) == 575
}

test "a bill is rounded once, and not for each price" {
  // These cost 46.4, 56.4, 13.2 and 3.2 cents.
  expect steady_bill([(at(22), 116), (at(0), 47), (at(6), 22), (at(9), 32)]) == 119
}

test "both bills charge every minute once, at its own price" (
  scenario: Scenario,
  changes: DrawnChanges,
  depth: u8,
  start: u8,
) {
  priced = with_drawn_changes(scenario, changes)
  plan = Plan { setting: scenario.comfort - Int(depth), start: Int(start) }
  pair = against_steady(priced, plan) else return
  prices = plain_prices(priced)
  for (run, cents) in [(pair.steady, pair.steady_cents()), (pair.trial, pair.trial_cents())] {
    var cost = 0
    for index, minute in run.minutes { cost += minute.electricity() * prices[index] }
    expect cents == plain_cents(cost)
  }
}
