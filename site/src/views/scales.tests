// Temperatures that were entered in one scale, and are then used in the other.
import test_tabs { open_tab }
import ./helpers {
  advice_in, enter, expect_no_change_from_retyping, headline, listed_settings, shown_plan,
  steady_bill, text_of,
}

with test_tabs

const outdoors: List<Text> = ["At bedtime", "At wake-up", "Three hours later"]

test "a cutoff that reads the same as the weather lets the pump run" {
  tab = open_tab("/")
  tab.click("°F")
  enter(tab, "Shuts off below", "20")
  tab.click("°C")
  for label in outdoors { enter(tab, label, "-6.7") }
  expect (tab.value("Shuts off below"), steady_bill(tab)) == ("-6.7", "$7.30")
  expect headline(tab) == "Turning down to 16 °C costs $2.51 more"
  expect advice_in(tab) == "19 °C | 03:14 | $0.15"

  tab.reload()
  tab.click("°F")
  expect tab.value("Shuts off below") == "20" and outdoors.all(label => tab.value(label) == "19.9")
  expect text_of(tab, ".finding").contains("the pump gives nothing")
  expect steady_bill(tab) == "$19.21"
}

test "the settings on offer go by the wake-up temperature and the setback as they read" {
  tab = open_tab("/")
  enter(tab, "Wake-up temperature", "18.9")
  tab.click("°F")
  enter(tab, "Turn down by at most", "1")
  expect listed_settings(tab) == "66 °F | 65 °F"
  expect advice_in(tab) == "65 °F | 5:53 am | $0.05"

  tab.click("°C")
  expect (tab.value("Wake-up temperature"), tab.value("Turn down by at most")) == ("18.9", "0.6")
  expect advice_in(tab) == "18.5 °C | 06:03 | $0.04"
}

test "switching back restores an entry, after other edits, a refused one and a reload" {
  tab = open_tab("/")
  tab.click("°F")
  enter(tab, "Wake-up temperature", "70.1")
  tab.click("°C")
  expect tab.value("Wake-up temperature") == "21.2"
  enter(tab, "Wake-up temperature", "210")
  enter(tab, "At bedtime", "4")
  tab.click("Add a price change")
  tab.click("Show it")
  tab.reload()
  tab.click("°F")
  expect tab.value("Wake-up temperature") == "70.1"
}

test "a plan that holds steady still does in the other scale" {
  tab = open_tab("/")
  tab.click("°F")
  enter(tab, "Wake-up temperature", "66.1")
  tab.click("°C")
  if each(true, false) { tab.click("18.9\u{a0}°C") } else { tab.type("Night setting", "12") }
  expect shown_plan(tab) == "18.9 °C | 06:30"
  tab.click("°F")
  expect shown_plan(tab) == "66.1 °F | 6:30 am"
}

// Each is a box, and then an entry in °F and one in °C that the other scale has to round.
const inexact_entries = [
  ("At bedtime", "41.1", "5.1"),
  ("At wake-up", "31.9", "-0.2"),
  ("Three hours later", "37.5", "3.1"),
  ("Shuts off below", "31.8", "-0.1"),
  ("Joins when short by", "1.7", "0.8"),
  ("Wake-up temperature", "69.9", "21.1"),
  ("Turn down by at most", "10.9", "6.1"),
]

test "typing over each temperature what it already reads changes nothing in the results" {
  set_time_limit(120s)
  (entered_in, shown_in) = each(("°F", "°C"), ("°C", "°F"))
  tab = open_tab("/")
  tab.click(entered_in)
  for (label, fahrenheit, celsius) in inexact_entries {
    enter(tab, label, if entered_in == "°F" { fahrenheit } else { celsius })
  }

  tab.click(shown_in)
  expect_no_change_from_retyping(tab)
}
