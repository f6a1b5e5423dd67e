// Links as earlier versions of the page wrote them. People may have kept these, so they're written
// out here, and never made by today's code. Cutting one short is tested in address.tests.
import test_tabs { css }
import ./views/helpers {
  advice_in, expect_no_change_from_retyping, listed_changes, open_link, plan_bill, steady_bill,
}

with test_tabs

test "a link from before price changes opens with one price, and gets the cheapest start" {
  tab = open_link(
    "metric.1440.latest.rush.600.1110.2500.6000.450.0.270.12000.38000.8000.25000.90.10000.90.1800"
      + ".540.250"
  )
  expect (tab.value("Electricity price"), tab.value("Shuts off below")) == ("0.25", "1")
  expect tab.count(css(".change, .toast")) == 0
  expect advice_in(tab)
    == "19 °C | 03:47 | $0.07 | The bill is $6.01. With the latest start, 05:20, it would be $6.98."
  expect steady_bill(tab) == "$6.08"
}

test "a link from before quarter hours opens unticked, and keeps its night once it's ticked" {
  tab = open_link(
    "metric.1665.latest.rush.600.1110.4000.1000.450.0.270.12000.38000.8000.25000.-1800.5000.90.1800"
      + ".135.400.960.50"
  )
  expect not tab.is_checked("Start on a quarter hour")
  expect advice_in(tab).starts_with("18.5 °C | 06:17 |")
  tab.click("Start on a quarter hour")
  tab.reload()
  expect listed_changes(tab) == ["Price from 04:00: 0.05"]
  expect (advice_in(tab), plan_bill(tab)) == ("18.5 °C | 06:15 | $0.55", "$4.83")
}

test "temperatures that were entered in the other scale are used as their boxes read" {
  tab = open_link(
    each(
      "metric.1440.latest.rush.600.1110.2500.6000.455.-5.275.12000.38000.8000.25000.-10.10000.85.1895"
        + ".545.250",
      "us.1440.latest.rush.600.1110.2500.6000.459.-18.279.12000.38000.8000.25000.-9.10000.72.1899.549"
        + ".250",
    )
  )
  expect tab.count(css(".toast")) == 0
  expect_no_change_from_retyping(tab)
}
