import test_tabs { BrowserTab, css, open_tab }
import ../examples { Example }
import ../units { Units }
import ./helpers { enter, headline, open_paper_night, shown_plan, text_of, turn_down_to }

with test_tabs

test "the cheapest plan is given, and one press shows it, even over a pinned start" {
  tab = open_paper_night()
  expect text_of(tab, ".advice dd") == "19 °C | 05:19 | $0.18"
  tab.type("Start warming up", "100")
  tab.click("Show it")
  expect (shown_plan(tab), headline(tab)) == ("19 °C | 05:19", "Turning down to 19 °C saves $0.18")
  expect tab.is_disabled("Shown") and tab.is_checked("As late as possible")
}

test "the recommended setting with a start that's a minute late isn't called the shown plan" {
  tab = open_paper_night()
  turn_down_to(tab, 19)
  expect tab.is_disabled("Shown") and text_of(tab, "#settings [aria-current=true]") == "19 °C"
  tab.type("Start warming up", "440")
  expect tab.count(css(".late")) == 1 and tab.count(css("#settings [aria-current=true]")) == 0
  tab.click("Show it")
  expect shown_plan(tab) == "19 °C | 05:19" and tab.count(css(".late")) == 0
}

test "a late plan is cheaper, and still isn't recommended" {
  tab = open_paper_night()
  tab.click("Heat pump first")
  turn_down_to(tab, 18)
  tab.type("Start warming up", "510")
  expect headline(tab) == "At 18 °C you save $0.42, but wake up cold"
  expect text_of(tab, ".advice dd") == "16 °C | 02:37 | $0.37"
  expect text_of(tab, ".idea") == ""
}

test "the other thermostat is suggested when it would do better" {
  tab = open_paper_night()
  expect text_of(tab, ".idea") == "With “Heat pump first”, 16 °C would save $0.37. Try that"
  tab.click("Try that")
  expect tab.is_checked("Heat pump first")
  expect (shown_plan(tab), headline(tab)) == ("16 °C | 02:37", "Turning down to 16 °C saves $0.37")
}

test "rushing is suggested when the pump is no more efficient than the backup" {
  // All heat then costs the same, so the plan that stays cool longest wins. Rushing from 04:38,
  // its bill is $13.05, against $14.38 for holding steady.
  tab = open_paper_night()
  for label in ["Efficiency when mild", "Efficiency when cold"] { enter(tab, label, "1") }
  tab.click("Heat pump first")
  expect text_of(tab, ".idea") == "With “Rush the warm-up”, 15 °C would save $1.33. Try that"
  tab.click("Try that")
  expect tab.is_checked("Rush the warm-up")
  expect (shown_plan(tab), headline(tab)) == ("15 °C | 04:38", "Turning down to 15 °C saves $1.33")
}

test "when every setback loses, the advice is to leave it" {
  tab = open_paper_night()
  enter(tab, "Joins when short by", "0")
  expect text_of(tab, ".advice dt, .advice dd") == "Leave it at | 20 °C"
}

test "when neither thermostat can save, the page says that nothing lower costs less" {
  tab = open_tab("/")
  tab.click("Cold snap")
  expect text_of(tab, ".advice dt, .advice dd") == "Leave it at | 20 °C"
  expect text_of(tab, ".idea")
    == "No lower setting costs less, if it's warmed up as late as possible."
}

test "an earlier start that beats the recommendation is acknowledged" {
  // The pump stops at 04:01, so a setback only pays if it's over by then.
  tab = open_paper_night()
  for label in ["At wake-up", "Three hours later"] { enter(tab, label, "-8.5") }
  enter(tab, "Shuts off below", "-6")
  turn_down_to(tab, 19)
  tab.type("Start warming up", "240")
  expect text_of(tab, ".advice dt, .advice dd") == "Leave it at | 20 °C"
  expect text_of(tab, ".idea")
    == "Your own plan warms up sooner than it has to, and costs $0.10 less than this."
}

// The cold stops the pump about 50 minutes before wake-up, and the thermostat is patient.
const late_cutoff = "/?night=metric.1440.latest.pump_first.600.1110.3200.3000.0.-900.-630"
  + ".15000.38000.10000.25000.-810.10000.90.1800.540.250"

test "a cheaper plan that starts after the recommended one isn't said to start earlier" {
  tab = open_tab(late_cutoff)
  tab.type("Night setting", "3")
  tab.type("Start warming up", "170")
  expect (text_of(tab, ".advice dd"), shown_plan(tab))
    == ("14.5 °C | 00:35 | $0.27", "15.5 °C | 00:50")
  expect text_of(tab, ".idea")
    == "Your own plan warms up sooner than it has to, and costs $0.03 less than this."
}

fn cents_in(tab: BrowserTab, selector: Str) -> Int {
  text_of(tab, selector).replace("$", "").replace(".", "").to_int() else panic("that isn't money")
}

test "all that's said of someone's own plan can be read off the rest of the page" {
  set_time_limit(120s)
  tab = open_tab(late_cutoff)
  best_bill = cents_in(tab, "#settings tr:has(.badge) td:nth-child(5)")
  var praised = 0
  for setting in 0..8 {
    tab.type("Night setting", "{setting}")
    for start in 130..=200 by 5 {
      tab.type("Start warming up", "{start}")
      idea = text_of(tab, ".idea")
      if tab.count(css(".late")) == 1 or cents_in(tab, "#ledger .total dd") >= best_bill {
        expect not idea.contains("own plan")
        continue
      }

      less = money(best_bill - cents_in(tab, "#ledger .total dd"))
      expect idea
        == "Your own plan warms up sooner than it has to, and costs {less} less than this."
      tab.click("As late as possible")
      expect (tab.value("Start warming up").to_int() else 0) > start
        and tab.count(css(".late")) == 0
      praised += 1
    }
  }

  expect praised > 1
}

test "nothing is recommended when no plan is warm at wake-up" {
  tab = open_tab("/")
  enter(tab, "Heat loss", "2000")
  expect text_of(tab, ".advice .none").starts_with("None is recommended.")
  expect not tab.is_visible("Show it")
}

fn open_with_pinned_start(example: Example, units: Units) -> BrowserTab {
  tab = open_tab("/")
  tab.click(example.title)
  tab.click(units.label)
  tab.type("Start warming up", "1")
  tab
}

test "on either scale, Show it plots the setting, the start and the saving that the card gave" {
  tab = open_with_pinned_start(each(Example.winter, :patient, :cabin), each(Units.all))
  [setting, start, saving] = tab.texts(css(".advice dd")) else panic("it's a setback")
  tab.click("Show it")
  expect shown_plan(tab) == "{setting} | {start}"
  expect headline(tab) == "Turning down to {setting} saves {saving}"
  expect tab.count(css(".late")) == 0
}

test "where the advice is to leave it, Show it plots the steady night" {
  tab = open_with_pinned_start(each(Example.cold_snap, :stone), :metric)
  tab.click("Show it")
  expect shown_plan(tab) == "20 °C | 06:30"
  expect headline(tab).starts_with("Staying at 20 °C all night")
}

test "Try that plots the plan that it named, on either scale and over a pinned start" {
  units = each(Units.all)
  tab = open_with_pinned_start(:winter, units)
  named = text_of(tab, ".idea")
  tab.click("Try that")
  [setting, start, saving] = tab.texts(css(".advice dd")) else panic("it's a setback")
  expect named == "With “Heat pump first”, {setting} would save {saving}. Try that"
  expect shown_plan(tab) == "{setting} | {start}"
  expect headline(tab) == "Turning down to {setting} saves {saving}"
  expect tab.is_disabled("Shown") and text_of(tab, ".idea") == ""
}
