import ./helpers { celsius, paper_night, patient_night }

test "an outcome's bills are its own plan's and the steady plan's, at the price that was entered" {
  night = Night(Scenario { ..paper_night, price: 1000 })
  outcome = outcome_of(night, Plan { setting: celsius(18), start: 462 })
  pair = outcome.comparison else panic("it ends level")

  // Steady is 23 kWh. The plan holds at 1.8 kW for 310.3 minutes, rushes at 14 kW for 47, and holds
  // at 2 kW for 181, with 1.3 kW more in the first of those: 26.33 kWh. Each costs a dollar.
  expect (outcome.is_on_time, pair.steady_cents(), pair.trial_cents()) == (true, 2300, 2633)
}

test "a late plan is warm once it has caught up, if it ever does" {
  late = outcome_of(Night(patient_night), Plan { setting: celsius(18), start: 510 })
  expect (late.is_on_time, late.warm_from(), late.comparison is none) == (false, some(648), false)
  cold = outcome_of(Night(patient_night), Plan { setting: celsius(15), start: 510 })
  expect (cold.is_on_time, cold.warm_from(), cold.comparison is none) == (false, none, true)
}
