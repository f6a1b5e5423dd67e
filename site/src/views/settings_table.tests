import test_tabs { BrowserTab, css, open_tab }
import ./helpers {
  advice_in, enter, headline, listed_settings, open_example, open_paper_night, percent, plan_bill,
  plot_latest_start, shown_plan, table_row, text_of,
}

with test_tabs

fn cells(tab: BrowserTab, nth: Int) -> Text { text_of(tab, "{table_row(nth)} td:not(.cheapest)") }

fn cheapest(tab: BrowserTab, nth: Int) -> Text { text_of(tab, "{table_row(nth)} .cheapest") }

test "each setting has its start, its low point, its backup and its bill" {
  tab = open_paper_night()
  expect tab.count(css("#settings .row-link")) == 13
  expect cells(tab, 1) == "20 °C | steady | 20 °C | no | $5.75 | $0.00"
  expect cells(tab, 3) == "19 °C | 05:19 | 19 °C | no | $5.57 | −$0.18"
  expect cells(tab, 5) == "18 °C | 05:42 | 18 °C | 47 min | $6.58 | +$0.83"
  expect cells(tab, 13) == "14 °C | 04:38 | 15.2 °C | 1 h 52 min | $8.00 | +$2.25"
  expect [1, 3, 5].map(nth => cheapest(tab, nth))
    == ["20 °C, steady $5.75", "19 °C, 05:19 $5.57 Cheapest", "18 °C, 23:13 $5.72"]
  expect tab.count(css("#settings .badge")) == 1
}

test "the bars run either way from zero, on a scale from −$0.18 to +$2.25" {
  tab = open_paper_night()
  for (nth, left, width) in [(3, 0.0, 18.0), (5, 18.0, 83.0), (13, 18.0, 225.0)] {
    expect percent(tab, "{table_row(nth)} .bar", "left").is_near(left / 2.43, 0.01)
    expect percent(tab, "{table_row(nth)} .bar", "width").is_near(width / 2.43, 0.01)
  }
}

test "choosing a row plots it with its latest start" {
  tab = open_paper_night()
  tab.type("Start warming up", "100")
  expect tab.count(css("#settings [aria-current=true]")) == 0
  plot_latest_start(tab, 18)
  expect (shown_plan(tab), headline(tab))
    == ("18 °C | 05:42", "Turning down to 18 °C costs $0.83 more")
  expect text_of(tab, "#settings [aria-current=true]") == "18 °C"
}

test "the table explains itself when it has no rows" {
  tab = open_tab("/")
  enter(tab, "Heat loss", "2000")
  expect tab.is_visible("There's nothing to compare until the heaters can keep the house warm.")
}

test "minutes on the backup alone count as backup" {
  tab = open_paper_night()
  enter(tab, "Shuts off below", "1")

  // 5 kW for eleven and a half hours is 57.5 kWh.
  expect cells(tab, 1) == "20 °C | steady | 20 °C | 11 h 30 min | $14.38 | $0.00"
}

test "a click that's a tenth of a degree under the wake-up temperature has a row of its own" {
  tab = open_tab("/")
  tab.click("°F")
  enter(tab, "Wake-up temperature", "66.1")
  enter(tab, "Turn down by at most", "1")
  expect listed_settings(tab) == "66.1 °F | 66 °F"
  expect headline(tab) == "Turning down to 66 °F costs the same"
  enter(tab, "Turn down by at most", "1.1")
  expect listed_settings(tab) == "66.1 °F | 66 °F | 65 °F"
  expect advice_in(tab) == "65 °F | 5:49 am | $0.05"
}

test "a wake-up temperature that reads as a click after a switch of units has just one row" {
  tab = open_paper_night()
  enter(tab, "Wake-up temperature", "18.9")
  tab.click("°F")
  enter(tab, "Turn down by at most", "2.5")
  expect listed_settings(tab) == "66 °F | 65 °F | 64 °F"
  enter(tab, "Turn down by at most", "1")

  // The pump alone takes 24 ln((40 - 18.33) / (40 - 18.89)) hours, which is 38 minutes.
  expect (listed_settings(tab), shown_plan(tab)) == ("66 °F | 65 °F", "65 °F | 5:52 am")
}

test "as the page opens, a deep setting loses at its latest start and saves at its cheapest" {
  tab = open_tab("/")
  expect cells(tab, 9) == "16 °C | 04:58 | 16 °C | 1 h 32 min | $6.24 | +$2.39"
  expect cheapest(tab, 9) == "16 °C, 23:36 $3.84"
}

test "in the cold snap no start saves a cent, and holding steady is marked" {
  tab = open_example("Cold snap")
  expect cheapest(tab, 1) == "20 °C, steady $12.49 Cheapest"
  for nth in 2..=13 { expect cheapest(tab, nth) == "No start saves a cent" }
  expect text_of(tab, "{table_row(9)} td:is(:nth-child(2), :nth-child(5))") == "04:42 | $14.45"
}

test "a row plots either of its plans, and the mark is on the one that's recommended" {
  tab = open_example("Morning peak")

  // This is in Chromium, where the link that covers the row could take the press.
  tab.resize(each(360, 1280), 800)
  tab.click(css("#settings .badge"))
  expect (shown_plan(tab), headline(tab)) == ("19 °C | 03:57", "Turning down to 19 °C saves $0.03")
  expect text_of(tab, "#settings [aria-current=true]") == "19 °C, 03:57 $3.18 Cheapest"
  plot_latest_start(tab, 19)
  expect (shown_plan(tab), text_of(tab, "#settings [aria-current=true]"))
    == ("19 °C | 05:21", "19 °C")
  tab.click(css("{table_row(9)} .cheapest-plan"))
  expect (shown_plan(tab), plan_bill(tab)) == ("16 °C | 23:36", "$3.20")
}

test "the table sorts by its bills, and a sorted row still plots its own plan" {
  tab = open_tab("/")
  tab.click("Bill")
  expect listed_settings(tab).starts_with("19 °C | 19.5 °C | 20 °C | 18.5 °C | ")
  tab.click(css("{table_row(1)} .row-link"))
  expect (shown_plan(tab), headline(tab)) == ("19 °C | 05:21", "Turning down to 19 °C saves $0.09")
  expect text_of(tab, ".reason").ends_with("The warm-up adds nothing for the backup heater.")
}
