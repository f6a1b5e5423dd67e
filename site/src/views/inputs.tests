import test_tabs { css, open_tab }
import ./helpers {
  advice_in, enter, headline, open_paper_night, shown_plan, steady_bill, text_of, turn_down_to,
}

with test_tabs

test "the house, the schedule and the price all reach the bill" {
  tab = open_paper_night()
  turn_down_to(tab, 20)
  expect headline(tab) == "Staying at 20 °C all night costs $5.75"

  // 400 W/°C over 18 °C at a COP of 2.5 is 2.88 kW. For 8 + 3 hours at $0.40, that's $12.67.
  enter(tab, "Heat loss", "400")
  enter(tab, "Wake-up temperature", "18")
  tab.type("Bedtime", "23:00")
  tab.type("Wake-up time", "07:00")
  tab.type("Electricity price slider", "0.4")
  expect headline(tab) == "Staying at 18 °C all night costs $12.67"
  expect tab.value("Electricity price") == "0.4"
  expect text_of(tab, "#note-heat_storage") == "That makes its time constant 15.0 hours."
}

test "holding the backup back turns a loss into a saving" {
  tab = open_paper_night()
  turn_down_to(tab, 18)
  expect (shown_plan(tab), headline(tab))
    == ("18 °C | 05:42", "Turning down to 18 °C costs $0.83 more")
  expect tab.is_visible("Joins when short by")
  tab.click("Heat pump first")
  expect (shown_plan(tab), headline(tab)) == ("18 °C | 04:12", "Turning down to 18 °C saves $0.30")
  expect not tab.is_visible("Joins when short by")
}

test "a number out of range is turned down, and the page says what it kept" {
  tab = open_tab("/")
  before = headline(tab)
  enter(
    tab,
    "Heat loss",
    each("19", "2001", "-5", "3000", "99999999999999999999999", "1e999", "NaN"),
  )
  expect text_of(tab, ".complaint") == "Enter 20 to 2000 W/°C. It's still 250."
  expect (tab.value("Heat loss"), headline(tab)) == ("250", before)
  enter(tab, "Heat loss", "300")
  expect text_of(tab, ".complaint") == ""
}

test "a blank or a word changes nothing" {
  tab = open_tab("/")
  before = headline(tab)
  enter(tab, "Heat loss", each("", "lots"))
  tab.focus("Stored warmth")
  expect (tab.value("Heat loss"), headline(tab)) == ("250", before)
  expect text_of(tab, ".complaint") == "Enter 20 to 2000 W/°C. It's still 250."
}

test "each key takes effect, and leaving the field changes nothing more" {
  tab = open_paper_night()
  turn_down_to(tab, 20)
  tab.type("Electricity price", "0,50")
  expect (tab.value("Electricity price"), headline(tab))
    == ("0,50", "Staying at 20 °C all night costs $11.50")
  tab.press("tab")
  expect (tab.value("Electricity price"), headline(tab))
    == ("0.5", "Staying at 20 °C all night costs $11.50")
}

test "a number that goes out of range as it's typed leaves the value from before the first key" {
  tab = open_tab("/")
  before = headline(tab)
  tab.type("Heat loss", "300")
  expect headline(tab) != before
  tab.press("0")
  expect (tab.value("Heat loss"), headline(tab)) == ("3000", before)
}

test "what's typed in US units means the same in metric" {
  tab = open_tab("/")
  tab.click("°F")
  enter(tab, "At wake-up", "14")
  enter(tab, "Output when mild", "36")
  enter(tab, "Joins when short by", "3.6")
  tab.click("°C")
  expect ["At wake-up", "Output when mild", "Joins when short by"].map(label => tab.value(label))
    == ["-10", "10.6", "2"]
}

test "a plan outside new limits is fitted to them, and comes back with them" {
  tab = open_tab("/")
  tab.type("Start warming up", "480")
  enter(tab, "Turn down by at most", "2")
  tab.type("Wake-up time", "05:00")
  expect shown_plan(tab) == "18 °C | 05:00"
  enter(tab, "Turn down by at most", "6")
  tab.type("Wake-up time", "06:30")
  expect shown_plan(tab) == "16 °C | 06:00"
}

test "a plan that hasn't caught up by the end is given no saving" {
  tab = open_paper_night()
  tab.click("Heat pump first")
  turn_down_to(tab, 15)
  tab.type("Start warming up", "510")
  expect headline(tab) == "This plan ends on borrowed warmth"

  // Three hours at 10 kW bring 15 °C to 40 - 25 exp(-3/24) = 17.9 °C.
  expect text_of(tab, ".reason").starts_with("At 09:30 the house is still 2.1 °C cooler")
  expect text_of(tab, ".late") == "The house is 5 °C short of 20 °C at 06:30."
}

test "heaters that are too small get no bill" {
  tab = open_paper_night()
  for label in ["Output when mild", "Output when cold", "Backup output"] { enter(tab, label, "0") }
  expect headline(tab) == "The heaters can't hold 20 °C on this night"

  // The house falls to 20 exp(-11.5/24) = 12.4 °C.
  expect text_of(tab, ".reason").contains("the house is 7.6 °C short at 09:30")
}

test "the price can't be nothing, and can be $2" {
  tab = open_tab("/")
  enter(tab, "Electricity price", "0")
  expect text_of(tab, ".complaint") == "Enter 0.01 to 2 $/kWh. It's still 0.25."
  enter(tab, "Electricity price", "2")
  expect (steady_bill(tab), headline(tab)) == ("$30.82", "Turning down to 16 °C costs $19.08 more")
  expect advice_in(tab) == "19 °C | 05:21 | $0.72"
}

test "the longest night has 21 settings, and its chart names every second hour" {
  tab = open_tab("/")
  tab.type("Bedtime", "19:00")
  tab.type("Wake-up time", "10:00")
  enter(tab, "Turn down by at most", "10")
  expect tab.count(css("#settings .row-link")) == 21
  expect text_of(tab, ".hour b")
    == "20:00 | 22:00 | 00:00 | 02:00 | 04:00 | 06:00 | 08:00 | 10:00 | 12:00"
  expect (shown_plan(tab), headline(tab))
    == ("16 °C | 08:27", "Turning down to 16 °C costs $1.95 more")
  expect (steady_bill(tab), advice_in(tab)) == ("$5.99", "19 °C | 08:51 | $0.21")
}
