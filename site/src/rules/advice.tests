import ./helpers { celsius, paper_night }

fn best_plan(scenario: Scenario) -> Plan? { advise(Night(scenario), 45).cheapest?.plan() }

test "with a rushing thermostat, the cheapest setting is the lowest that doesn't call the backup" {
  // One degree takes 1440 ln(21/20) = 70.3 minutes.
  expect best_plan(paper_night) == Plan { setting: celsius(19), start: 510 - 71 }
}

test "of the settings that the house never cools to, the warmest is recommended" {
  // The cooling and warming curves meet at 20 × 40 / (20 + 20 exp(8.5 / 24)) = 16.495 °C.
  expect best_plan(Scenario { ..paper_night, recovery: :pump_first })?.setting == celsius(16)
}

test "holding steady is recommended when every setback calls the backup" {
  expect best_plan(Scenario { ..paper_night, backup_gap: 0 }) == Plan { setting: 1800, start: 510 }
}

test "nothing is recommended when the heaters are too small" {
  weak = Scenario { ..paper_night, mild_output: 2000, cold_output: 2000, backup_output: 0 }
  expect best_plan(weak) is none
}

test "in any house, the recommended plan is warm at wake-up and costs no more than holding steady" (
  scenario: Scenario,
) {
  set_time_limit(120s)
  night = Night(scenario)
  best = advise(night, 180).cheapest?.pair else return
  expect best.trial.room_at(night.wake_minute()).warmth == night.scenario.comfortable_warmth()
  expect best.extra_cents() <= 0
}

test "a house that's cold at wake-up even when held steady gets no advice, though it ends level" {
  // Holding 20 °C takes 6.25 kW at wake-up, and 2.5 kW three hours later.
  dip = Scenario {
    ..paper_night,
    outdoor_at_wake_up: celsius(-5),
    outdoor_later: celsius(10),
    mild_output: 6000,
    cold_output: 6000,
    backup_output: 0,
  }

  steady = Night(dip).steady_run()
  expect steady.room_at(510).warmth < dip.comfortable_warmth()
  expect steady.warmth_at_end == dip.comfortable_warmth()
  advice = advise(Night(dip), 45)
  expect advice.cheapest is none and advice.candidates.is_empty()
}
