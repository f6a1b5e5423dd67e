test "the weather passes through the three temperatures that were entered" {
  scenario = Scenario { outdoor_at_bedtime: 450, outdoor_at_wake_up: -450, outdoor_later: 90 }
  seen = [0, 255, 510, 570, 690].map(minute => Int(outdoor_at(scenario, minute)))
  expect seen == [450, 0, -450, -270, 90]
}

fn pump_in(scenario: Scenario, outdoor: Outdoor) -> (Int, Int) {
  conditions = conditions_in(scenario, outdoor)
  (conditions.pump_output, conditions.cop)
}

test "the pump follows the line through its ratings, and is no better in milder weather" {
  scenario = Scenario { mild_output: 12_000, mild_cop: 38_000, cold_output: 8000, cold_cop: 25_000 }
  expect pump_in(scenario, 750) == (12_000, 38_000)
  expect pump_in(scenario, -750) == (8000, 25_000)
  expect pump_in(scenario, 0) == (10_000, 31_500)
  expect pump_in(scenario, -1500) == (6000, 18_500)
  expect pump_in(scenario, 1350) == (12_000, 38_000)
}

test "the pump runs at its cutoff, and stops below it" {
  scenario = Scenario { pump_cutoff: -750 }
  expect pump_in(scenario, -750).0 == 8000
  expect pump_in(scenario, -751).0 == 0
}

test "deep cold leaves no output and a COP of 1, even if the ratings rise toward it" {
  expect pump_in(Scenario { pump_cutoff: -3600, cold_output: 2000 }, -3600) == (0, 10_000)
  odd = Scenario { pump_cutoff: -3600, cold_output: 13_000, cold_cop: 40_000 }
  expect pump_in(odd, -3600) == (13_000, 40_000)
}
