import ./rules/helpers { at }
import ./rules/scenario { Scenario, ticks_per_celsius }

test "no two settings on offer read alike, whichever scale the wake-up temperature was typed in" {
  units = each(Units.all)
  for comfort in 16 * ticks_per_celsius..=26 * ticks_per_celsius {
    setup = Setup { entered: Scenario { comfort, deepest_setback: 100 }, units }
    names = offered_settings(setup).map(setting => units.temperature(setting))
    expect names[0] != names[1]
  }
}

fn offered_in_fahrenheit(comfort: Int, deepest_setback: Int) -> List<Temperature> {
  offered_settings(Setup { entered: Scenario { comfort, deepest_setback }, units: :us })
}

test "a click that reads the same as the wake-up temperature isn't offered as well" {
  // 1701 ticks are 18.9 °C or 66.02 °F, which reads as the click at 1700. 1705 are 66.1 °F.
  expect offered_in_fahrenheit(1701, 110) == [1700, 1650, 1600]
  expect offered_in_fahrenheit(1701, 50) == [1700, 1650]
  expect offered_in_fahrenheit(1705, 50) == [1705, 1700]
}

test "a pinned start goes to the nearest quarter hour, and stays between bedtime and wake-up" {
  (pinned, shown) = each(
    (at(3, minute: 45), at(3, minute: 45)),
    (at(3, minute: 52), at(3, minute: 45)),
    (at(3, minute: 53), at(4)),
    (at(23, minute: 53), at(0)),
    (at(21, minute: 50), at(22)),
    (at(6, minute: 23), at(6, minute: 30)),
    (at(6, minute: 40), at(6, minute: 30)),
  )
  setup = Setup { spacing: :quarter_hour, start_time: pinned }
  expect at(22) + chosen_plan(setup, Night(setup.scenario())).start == shown
}
