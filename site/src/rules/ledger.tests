import ./helpers {
  DrawnChanges, against_steady, celsius, paper_night, patient_night, plain_prices,
  with_drawn_changes,
}
import ./plan { Plan }
import ./scenario { Price, Scenario }

test "a backup that runs alike in both plans isn't blamed for a cent of rounding" {
  // The pump stops an hour and a half after wake-up, when both houses have long been warm.
  price = each(200, 250, 300)
  scenario = Scenario { ..patient_night, outdoor_later: -360, pump_cutoff: -180, price }
  pair = against_steady(scenario, Plan { setting: 1755, start: 300 }) else panic("level")
  expect backup_cost_from(pair.trial, 300) == backup_cost_from(pair.steady, 300) > 0
  expect ledger_of(pair).morning_backup == 0
}

test "a pump that works a little harder isn't credited with a cent of rounding" {
  // Toward dawn the pump is all but flat out in both plans.
  scenario = Scenario { outdoor_at_wake_up: celsius(-12), outdoor_later: celsius(-12) }
  pair = against_steady(scenario, Plan { setting: 1755, start: 452 }) else panic("level")
  expect pair.trial.minutes[452..].sum(it => it.pump_electricity)
    > pair.steady.minutes[452..].sum(it => it.pump_electricity)
  expect ledger_of(pair).morning_pump == 0
}

test "each part of the difference is what its own minutes cost, but for rounding" (
  price: Price,
  changes: DrawnChanges,
  depth: u8,
  start: u8,
) {
  // The pump can't keep up toward dawn, so both plans use both heaters.
  cold = Scenario { ..paper_night, outdoor_at_wake_up: -1800, cold_output: 8000, price }
  scenario = with_drawn_changes(cold, changes)
  prices = plain_prices(scenario)
  plan = Plan { setting: 1800 - Int(depth), start: Int(start) * 2 }
  pair = against_steady(scenario, plan) else panic("level")
  var overnight = 0, pump = 0, backup = 0
  for index, minute in pair.trial.minutes {
    steady = pair.steady.minutes[index]
    if index < plan.start {
      overnight += (minute.electricity() - steady.electricity()) * prices[index]
    } else {
      pump += (minute.pump_electricity - steady.pump_electricity) * prices[index]
      backup += (minute.backup_heat - steady.backup_heat) * prices[index]
    }
  }

  ledger = ledger_of(pair)
  for (cents, cost) in [
    (ledger.overnight, overnight),
    (ledger.morning_pump, pump),
    (ledger.morning_backup, backup),
  ] {
    expect F64(cents).is_near(F64(cost) / 3_600_000.0 / 10.0, 1.0)
  }
}
