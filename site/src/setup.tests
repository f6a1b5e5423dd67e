test "no two settings on offer read alike, whichever scale the wake-up temperature was typed in" {
  units = each(Units.all)
  for comfort in 16 * ticks_per_celsius..=26 * ticks_per_celsius {
    setup = Setup { scenario: Scenario { comfort, deepest_setback: 100 }, units }
    names = setup.settings().map(setting => units.temperature(setting))
    expect names[0] != names[1]
  }
}
