import ./helpers { celsius, paper_night }
import ./night { Night, Plan }
import ./scenario { Scenario }

fn against_steady(scenario: Scenario, plan: Plan) -> Comparison? {
  night = Night(scenario)
  compare(night.steady_run(), night.run(plan))
}

const patient_night = Scenario { ..paper_night, recovery: :pump_first }

test "a rushed warm-up costs more than the night saved" {
  pair = against_steady(paper_night, Plan { setting: celsius(18), start: 462 }) else panic("level")

  // Steady is 23 kWh. The plan is off for 151.7 minutes, holds at 1.8 kW for 310.3, rushes at 14 kW
  // for 47, and holds at 2 kW for the last 181, with a little over: 26.32 kWh.
  expect (pair.steady_cents(), pair.trial_cents(), pair.extra_cents()) == (575, 658, 83)
  expect pair.ledger() == Ledger { overnight: -152, morning_pump: 39, morning_backup: 196 }
}

test "the same setback saves when the pump warms up alone" {
  plan = Plan { setting: celsius(18), start: 372 }
  pair = against_steady(patient_night, plan) else panic("level")

  // It holds at 1.8 kW for 220.3 minutes, warms at 4 kW for 137.2, and holds for 180.8: 21.78 kWh.
  expect pair.extra_cents() == 545 - 575
  expect pair.ledger().morning_backup == 0
}

test "a plan that's late is compared once it has caught up, and not if it hasn't" {
  expect against_steady(patient_night, Plan { setting: celsius(18), start: 510 }) is not none
  expect against_steady(patient_night, Plan { setting: celsius(15), start: 510 }) is none
}

test "nothing is compared if even holding steady ends the morning cold" {
  weak = Scenario { ..paper_night, mild_output: 2000, cold_output: 2000, backup_output: 0 }
  expect against_steady(weak, Plan { setting: celsius(20), start: 510 }) is none
}
