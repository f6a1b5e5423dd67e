import ./helpers { celsius, paper_night }
import ./settings { night_settings }

fn best_plan(scenario: Scenario) -> Plan? {
  advise(Night(scenario), night_settings(scenario, 45)).cheapest?.trial.plan
}

test "with a rushing thermostat, the cheapest setting is the lowest that doesn't call the backup" {
  // One degree takes 1440 ln(21/20) = 70.3 minutes.
  expect best_plan(paper_night) == Plan { setting: celsius(19), start: 510 - 71 }
}

test "of the settings that the house never cools to, the warmest is recommended" {
  // The cooling and warming curves meet at 20 × 40 / (20 + 20 exp(8.5 / 24)) = 16.495 °C.
  expect best_plan(Scenario { ..paper_night, recovery: :pump_first })?.setting == celsius(16)
}

test "holding steady is recommended when every setback calls the backup" {
  expect best_plan(Scenario { ..paper_night, backup_gap: 0 }) == Plan { setting: 1800, start: 510 }
}

test "nothing is recommended when the heaters are too small" {
  weak = Scenario { ..paper_night, mild_output: 2000, cold_output: 2000, backup_output: 0 }
  expect best_plan(weak) is none
}

test "in any house, the recommended plan is warm at wake-up and costs no more than holding steady" (
  scenario: Scenario,
) {
  set_time_limit(120s)
  night = Night(scenario)
  best = advise(night, [scenario.comfort, scenario.comfort - 180]).cheapest else return
  expect best.trial.room_at(night.wake_minute()).warmth == night.scenario.comfortable_warmth()
  expect best.extra_cents() <= 0
}
