import test_tabs { css, open_tab, wait }
import ./helpers {
  enter, headline, labeled_advice_in, listed_changes, open_example, shown_plan, steady_bill,
  text_of,
}

with test_tabs

test "each example shows what its lesson says" {
  tab = open_tab("/")
  for (title, verdict, backup) in [
    ("Patient thermostat", "16 °C saves $0.17", ""),
    ("Morning peak", "19 °C costs $0.37 more", ""),
    // The exact crossing is at 01:49. The weather moves in steps of 1/90 °C, which takes until
    // 01:51.
    ("Cold snap", "16 °C costs $1.96 more", "Backup joins at 01:51"),
    ("Drafty cabin", "12 °C saves $0.88", "Backup joins at 05:34"),
    ("Stone house", "16 °C costs $0.03 more", ""),
    ("Winter night", "16 °C costs $2.39 more", "Backup joins at 04:58"),
  ] {
    tab.click(title)
    expect text_of(tab, ".examples [aria-pressed=true]") == title
    expect (headline(tab), text_of(tab, ".joins")) == ("Turning down to {verdict}", backup)
    expect listed_changes(tab)
      == if title == "Morning peak" {
        ["Price from 05:00: 0.35", "Price from 09:00: 0.12"]
      } else {
        []
      }
  }

  expect tab.count(css(".toast")) == 0
}

test "Undo brings back the figures that an example replaced, even after a second example" {
  tab = open_tab("/")
  enter(tab, "Heat loss", "310")
  tab.type("Start warming up", "400")
  expect text_of(tab, ".lesson") == "These are your own figures."
  tab.click("Cold snap")
  tab.click("Stone house")
  expect tab.value("Heat loss") == "250"
  tab.click("Undo")
  expect (tab.value("Heat loss"), shown_plan(tab)) == ("310", "16 °C | 04:40")
}

test "Back brings back the figures that an example replaced, after Undo has gone and a reload" {
  tab = open_tab("/")
  enter(tab, "Heat loss", "310")
  tab.click("Cold snap")
  expect tab.is_visible("Undo")
  wait(1m)
  expect not tab.is_visible("Undo")
  tab.reload()
  tab.back()
  expect (tab.value("Heat loss"), tab.value("At wake-up")) == ("310", "0")
}

test "Undo keeps the units, and Back brings back what was entered since the example" {
  tab = open_tab("/")
  enter(tab, "Electricity price", "0.31")
  tab.click("Cold snap")
  enter(tab, "Electricity price", "0.4")
  tab.click("°F")
  tab.click("Undo")
  expect (tab.value("Electricity price"), tab.value("At wake-up")) == ("0.31", "32")
  tab.back()
  expect (tab.value("Electricity price"), tab.value("At wake-up")) == ("0.4", "5")
}

test "Back and Forward return to all that was there, with the units and the quarter-hour box" {
  tab = open_example("Cold snap")
  tab.click("Start on a quarter hour")
  tab.click("°F")
  wait(1s)
  tab.back()
  expect not tab.is_checked("Start on a quarter hour")
  expect headline(tab) == "Turning down to 16 °C costs $2.39 more"
  tab.forward()
  expect tab.is_checked("Start on a quarter hour")
  expect (shown_plan(tab), steady_bill(tab)) == ("61 °F | 4:45 am", "$12.49")
}

test "there's nothing to gain at any setting in the stone house or the cold snap" {
  tab = open_example(each("Stone house", "Cold snap"))
  expect labeled_advice_in(tab) == "Leave it at | 20 °C"
}

test "an example keeps the units" {
  tab = open_tab("/")
  tab.click("°F")
  tab.click("Cold snap")
  expect tab.value("At wake-up") == "5"
}
