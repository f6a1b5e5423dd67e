import ./rules/spacing { Spacing }

// This is as an older page wrote it, with no size in front.
const opening_link = "metric.1440.latest.rush.600.1110.2500.6000.450.0.270.12000.38000.8000.25000.-1800.10000.90.1800.540.250"

test "links keep their form" { expect write(Setup {}) == "103.{opening_link}" }

test "any setup reads back as it was written" (setup: Setup) { expect read(write(setup)) == setup }

test "whatever stretch is cut out of a link, it opens as its own night or not at all" (
  setup: Setup,
) {
  whole = write(setup)
  for from in 0..whole.size {
    expect read(whole[..from]) is none
    for to in from + 1..whole.size {
      expect (read(whole[..from] + whole[to..]) else setup) == setup
    }
  }
}

test "a damaged link is turned down" {
  (good, bad) = each(
    (".540.250", ".540"),
    (".540.250", ".540.250.1"),
    (".6000.", ".0."),
    (".600.", ".607."),
    (".540.250", ".540.quarters"),
    (".540.250", ".540.250.quart"),
    (".540.250", ".540.250.quarters.quarters"),
    ("latest", "soon"),
    ("metric", "kelvin"),
  )
  expect read(opening_link.replace(good, bad)) is none
}

test "price changes follow the rest, and a link from before them has none" {
  price_changes: PriceChanges = [
    PriceChange { time: 420, price: 10 },
    PriceChange { time: 435, price: 2000 },
    PriceChange { time: 1020, price: 350 },
    PriceChange { time: 1485, price: 120 },
  ]
  setup = Setup { entered: Scenario { price_changes } }
  expect write(setup) == "137.{opening_link}.420.10.435.2000.1020.350.1485.120"
  expect read(write(setup)) == setup
  expect read(opening_link) == Setup {}
}

test "a link is turned down if the form couldn't have made its price changes" {
  changes = each(
    "1020",
    "1020.350.1260",
    "1020.9",
    "1020.2001",
    "1025.350",
    "405.350",
    "1500.350",
    "1020.350.1020.120",
    "1260.120.1020.350",
    "420.10.435.10.450.10.465.10.480.10",
  )
  expect read("{opening_link}.{changes}") is none
}

test "starts on the quarter hour are marked last, and a pinned start keeps its own minute" {
  scenario = Scenario { price_changes: [PriceChange { time: 960, price: 50 }] }
  setup = Setup { entered: scenario, spacing: :quarter_hour, start_time: 953 }
  expect write(setup) == "116.{opening_link.replace("latest", "953")}.960.50.quarters"
  expect read(write(setup)) == setup
  expect read(opening_link)?.spacing == Spacing.minute
}
