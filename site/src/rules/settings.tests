test "the settings are the thermostat's own clicks, under a wake-up temperature that may not be one" {
  expect night_settings(Scenario { comfort: 1800, deepest_setback: 135 }, 45)
    == [1800, 1755, 1710, 1665]

  // 21 °C is 69.8 °F, and below it come 69, 68 and 67.
  expect night_settings(Scenario { comfort: 1890, deepest_setback: 180 }, 50)
    == [1890, 1850, 1800, 1750]
}
