const opening_link = "metric.1440.latest.rush.600.1110.2500.6000.450.0.270.12000.38000.8000.25000.-1800.10000.90.1800.540.250"

test "links keep their form" { expect write(Setup {}) == opening_link }

test "any setup reads back as it was written" (setup: Setup) { expect read(write(setup)) == setup }

test "a damaged link is turned down" {
  (good, bad) = each(
    (".540.250", ".540"),
    (".540.250", ".540.250.1"),
    (".6000.", ".0."),
    (".600.", ".607."),
    ("latest", "soon"),
    ("metric", "kelvin"),
  )
  expect read(opening_link.replace(good, bad)) is none
}
