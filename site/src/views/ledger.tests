import test_tabs { css }
import ./helpers { enter, open_example, open_paper_night, read_curve, text_of, turn_down_to }

with test_tabs

test "the parts lead from the steady bill to the plan's" {
  tab = open_paper_night()
  turn_down_to(tab, 18)
  expect tab.texts(css("#ledger dt")) == [
    "Holding steady, 23.0 kWh",
    "Both heaters, up to 05:42",
    "Heat pump, from 05:42",
    "Backup heater, from 05:42",
    "Your plan, 26.3 kWh",
  ]
  expect text_of(tab, "#ledger dd") == "$5.75 | −$1.52 | +$0.39 | +$1.96 | $6.58"
}

test "a pump that's flat out in both plans adds nothing" {
  tab = open_example("Cold snap")

  // The parts are −$3.814 and +$5.778, and have to add up to the $1.96 between the rounded bills.
  expect text_of(tab, "#ledger dd") == "$12.49 | −$3.82 | $0.00 | +$5.78 | $14.45"
}

test "the running cost dips while the house coasts, and ends at the verdict's figure" {
  tab = open_paper_night()
  turn_down_to(tab, 18)

  // Two hours without the 2 kW of holding steady is a dollar.
  for (minute, dollars) in [(0, 0.0), (120, -1.0), (462, -1.52), (690, 0.83)] {
    expect read_curve(tab, "#meter", ".indoor", minute).is_near(dollars, 0.005)
  }

  expect text_of(tab, ".ends span") == "22:00 | 09:30"
  enter(tab, "Electricity price", "0.1")
  expect read_curve(tab, "#meter", ".indoor", 120).is_near(-0.4, 0.005)
}

test "a plan that ends on borrowed warmth has no figures" {
  tab = open_paper_night()
  tab.click("Heat pump first")
  turn_down_to(tab, 15)
  tab.type("Start warming up", "510")
  expect tab.is_visible("The house doesn't end as warm as it began, so the bills aren't compared.")
  expect tab.count(css("#ledger dd, #meter")) == 0
}
