import test_tabs { css, open_tab }
import ./helpers { add_change, enter, open_example, percent, read_curve, shown_plan, text_of }

with test_tabs

test "the charts show each period and its price" {
  tab = open_example("Morning peak")
  expect text_of(tab, ".period") == "22:00–05:00 $0.12 | 05:00–09:00 $0.35 | 09:00–09:30 $0.12"
  expect text_of(tab, ".period.price-4") == "05:00–09:00 $0.35"
  for panel in [".night", "#ledger"] {
    peak = "{panel} .prices .price-4"
    expect text_of(tab, peak) == "$0.35"
    expect percent(tab, peak, "left").is_near(100.0 * 420.0 / 690.0, 0.01)
    expect percent(tab, peak, "width").is_near(100.0 * 240.0 / 690.0, 0.01)
  }

  for plot in ["#temperature", "#power", "#meter"] {
    expect tab.count(css("{plot} .price-line")) == 2
    expect tab.count(css("{plot} .price-line:is([x1='420'], [x1='660'])")) == 2
  }
}

test "the minute's panel gives the price" {
  tab = open_example("Morning peak")
  for (minute, time, price) in [
    (419, "04:59", "$0.12"), (420, "05:00", "$0.35"), (659, "08:59", "$0.35"),
    (660, "09:00", "$0.12"),
  ] {
    tab.type("Time of night", "{minute}")
    expect text_of(tab, ".snapshot h3").starts_with(time)
    expect text_of(tab, ".snapshot dl > :last-child > *") == "Price for each kWh | {price}"
  }
}

test "the ledger lists each period's electricity, and its costs follow the prices" {
  tab = open_example("Morning peak")
  expect shown_plan(tab) == "19 °C | 05:21" and tab.is_checked("As late as possible")
  expect [1, 2, 3].map(nth => text_of(tab, "#ledger tbody tr:nth-child({nth} of :has(.times)) td"))
    == [
      "22:00–05:00 | $0.12 | 6.7 kWh | 8.9 kWh",
      "05:00–09:00 | $0.35 | 7.7 kWh | 5.9 kWh",
      "09:00–09:30 | $0.12 | 0.6 kWh | 0.6 kWh",
    ]

  // The parts are −$0.270 and +$0.645, and have to add up to the $0.37 between the rounded bills.
  expect text_of(tab, "#ledger dd") == "$3.21 | −$0.27 | +$0.64 | $0.00 | $3.58"
  for (minute, dollars) in [(420, -0.261), (690, 0.375)] {
    expect read_curve(tab, "#meter", ".indoor", minute).is_near(dollars, 0.005)
  }
}

test "periods aren't shown until the price varies during the night" {
  tab = open_tab("/")
  shown = css(".period, .prices, .price-line, #ledger table, .snapshot dl > :nth-child(7)")
  add_change(tab, "05:00", "0.25")
  add_change(tab, "09:30", "1")
  expect tab.count(shown) == 0
  enter(tab, "Price from 05:00", "0.251")
  expect tab.count(shown) == 2 + 2 + 3 + 1 + 1
  expect text_of(tab, ".period") == "22:00–05:00 $0.25 | 05:00–09:30 $0.251"
}

test "four changes fit on a phone, in the form, the charts and the ledger" {
  tab = open_example("Morning peak")
  add_change(tab, "22:15", "1.085")
  tab.click("Add a price change")
  tab.type("Change 4 at", "22:45")
  tab.click("°F")
  tab.resize(360, 800)
  expect tab.count(css(".period")) == 5 and not tab.overflows_horizontally(css("html"))
  expect tab.bounding_box(css("#ledger table")).width
    <= tab.bounding_box(css("#ledger dl")).width + 1.0
}
