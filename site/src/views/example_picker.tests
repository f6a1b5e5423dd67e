import test_tabs { css, open_tab }
import ./helpers { enter, headline, shown_plan, text_of }

with test_tabs

test "each example shows what its lesson says" {
  tab = open_tab("/")
  for (title, verdict, backup) in [
    ("Patient thermostat", "16 °C saves $0.17", ""),
    // The exact crossing is at 01:49. The weather moves in steps of 1/90 °C, which takes until
    // 01:51.
    ("Cold snap", "16 °C costs $1.96 more", "Backup joins at 01:51"),
    ("Drafty cabin", "12 °C saves $0.88", "Backup joins at 05:34"),
    ("Stone house", "16 °C costs $0.03 more", ""),
    ("Winter night", "16 °C costs $2.39 more", "Backup joins at 04:58"),
  ] {
    tab.click(title)
    expect text_of(tab, ".examples [aria-pressed=true]") == title
    expect (headline(tab), text_of(tab, ".joins")) == ("Turning down to {verdict}", backup)
  }

  expect tab.count(css(".toast")) == 0
}

test "Undo brings back the figures that an example replaced, even after a second example" {
  tab = open_tab("/")
  enter(tab, "Heat loss", "310")
  tab.type("Start warming up", "400")
  expect text_of(tab, ".lesson") == "These are your own figures."
  tab.click("Cold snap")
  tab.click("Stone house")
  expect tab.value("Heat loss") == "250"
  tab.click("Undo")
  expect (tab.value("Heat loss"), shown_plan(tab)) == ("310", "16 °C | 04:40")
}

test "there's nothing to gain at any setting in the stone house or the cold snap" {
  tab = open_tab("/")
  tab.click(each("Stone house", "Cold snap"))
  expect text_of(tab, ".advice dt, .advice dd") == "Leave it at | 20 °C"
}

test "an example keeps the units" {
  tab = open_tab("/")
  tab.click("°F")
  tab.click("Cold snap")
  expect tab.value("At wake-up") == "5"
}
