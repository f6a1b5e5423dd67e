import test_tabs { BrowserTab, css, open_tab }
import ../examples { Example }
import ../rules/helpers as nights { celsius }
import ../rules/scenario { Scenario }
import ../setup { Setup }
import ../units { Units }
import ./helpers {
  add_change, advice_in, enter, headline, labeled_advice_in, open_example, open_paper_night,
  open_setup, plan_bill, shown_plan, steady_bill, text_of, turn_down_to,
}

with test_tabs

test "the cheapest plan is given, and one press shows it, even over a pinned start" {
  tab = open_paper_night()
  expect advice_in(tab) == "19 °C | 05:19 | $0.18"
  tab.type("Start warming up", "100")
  tab.click("Show it")
  expect (shown_plan(tab), headline(tab)) == ("19 °C | 05:19", "Turning down to 19 °C saves $0.18")
  expect tab.is_disabled("Shown") and tab.is_checked("As late as possible")
}

test "the recommended setting with a start that's a minute late isn't called the shown plan" {
  tab = open_paper_night()
  turn_down_to(tab, 19)
  expect tab.is_disabled("Shown")
    and text_of(tab, "#settings [aria-current=true]") == "19 °C | 19 °C, 05:19 $5.57 Cheapest"
  tab.type("Start warming up", "440")
  expect tab.count(css(".late")) == 1 and tab.count(css("#settings [aria-current=true]")) == 0
  tab.click("Show it")
  expect shown_plan(tab) == "19 °C | 05:19" and tab.count(css(".late")) == 0
}

test "a late plan is cheaper, and still isn't recommended" {
  tab = open_paper_night()
  tab.click("Heat pump first")
  turn_down_to(tab, 18)
  tab.type("Start warming up", "510")
  expect headline(tab) == "At 18 °C you save $0.42, but wake up cold"
  expect advice_in(tab) == "16 °C | 02:37 | $0.37"
  expect text_of(tab, ".idea") == ""
}

test "the other thermostat is suggested when it would do better" {
  tab = open_paper_night()
  expect text_of(tab, ".idea") == "With “Heat pump first”, 16 °C would save $0.37. Try that"
  tab.click("Try that")
  expect tab.is_checked("Heat pump first")
  expect (shown_plan(tab), headline(tab)) == ("16 °C | 02:37", "Turning down to 16 °C saves $0.37")
}

test "rushing is suggested when the pump is no more efficient than the backup" {
  // All heat then costs the same, so the plan that stays cool longest wins. Rushing from 04:38,
  // its bill is $13.05, against $14.38 for holding steady.
  tab = open_paper_night()
  for label in ["Efficiency when mild", "Efficiency when cold"] { enter(tab, label, "1") }
  tab.click("Heat pump first")
  expect text_of(tab, ".idea") == "With “Rush the warm-up”, 15 °C would save $1.33. Try that"
  tab.click("Try that")
  expect tab.is_checked("Rush the warm-up")
  expect (shown_plan(tab), headline(tab)) == ("15 °C | 04:38", "Turning down to 15 °C saves $1.33")
}

test "when every setback loses, the advice is to leave it" {
  tab = open_paper_night()
  enter(tab, "Joins when short by", "0")
  expect labeled_advice_in(tab) == "Leave it at | 20 °C"
}

test "when neither thermostat can save, the page says that nothing lower costs less" {
  tab = open_example("Cold snap")
  expect labeled_advice_in(tab) == "Leave it at | 20 °C"
  expect text_of(tab, ".idea") == "No lower setting saves a cent, whenever it starts warming up."
}

test "a start that's over before the pump stops is recommended" {
  // The pump stops at 04:01, so a setback only pays if it's over by then.
  tab = open_paper_night()
  for label in ["At wake-up", "Three hours later"] { enter(tab, label, "-8.5") }
  enter(tab, "Shuts off below", "-6")
  turn_down_to(tab, 19)
  tab.type("Start warming up", "240")
  expect headline(tab) == "Turning down to 19 °C saves $0.10"
  expect advice_in(tab)
    == "19 °C | 02:26 | $0.11 | The bill is $12.92. With the latest start, 04:38, it would be $13.70."
}

// The cold stops the pump about 50 minutes before wake-up, and the thermostat is patient.
const late_cutoff = Scenario {
  heat_loss: 3200,
  heat_storage: 3000,
  outdoor_at_bedtime: celsius(0),
  outdoor_at_wake_up: celsius(-10),
  outdoor_later: celsius(-7),
  mild_output: 15_000,
  cold_output: 10_000,
  pump_cutoff: celsius(-9),
  recovery: :pump_first,
}

test "the cheapest start is found though the pump stops before wake-up" {
  tab = open_setup(Setup { entered: late_cutoff })
  expect advice_in(tab)
    == "15 °C | 00:34 | $0.30 | The bill is $11.24. With the latest start, 00:42, it would be $11.28."
}

fn plan_cents(tab: BrowserTab) -> Int {
  plan_bill(tab).replace("$", "").replace(".", "").to_int() else panic("that isn't money")
}

test "no plan on the sliders that's warm in time has a lower bill than the recommended one" {
  set_time_limit(120s)
  tab = open_setup(Setup { entered: late_cutoff })
  tab.click("Show it")
  best_bill = plan_cents(tab)
  var bills = List<Int>()
  for setting in 0..8 {
    tab.type("Night setting", "{setting}")
    for start in 130..=200 by 5 {
      tab.type("Start warming up", "{start}")
      if tab.count(css(".late")) == 0 { bills.push(plan_cents(tab)) }
    }
  }

  expect bills.min() == best_bill
}

test "nothing is recommended when no plan is warm at wake-up" {
  tab = open_tab("/")
  enter(tab, "Heat loss", "2000")
  expect text_of(tab, ".advice .none").starts_with("None is recommended.")
  expect not tab.is_visible("Show it")
}

fn open_with_pinned_start(example: Example, units: Units) -> BrowserTab {
  tab = open_example(example.title)
  tab.click(units.label)
  tab.type("Start warming up", "1")
  tab
}

test "on either scale, Show it plots the setting, the start and the saving that the card gave" {
  tab = open_with_pinned_start(
    each(Example.winter, :patient, :morning_peak, :cabin),
    each(Units.all),
  )
  [setting, start, saving] = tab.texts(css(".advice dd")) else panic("it's a setback")
  tab.click("Show it")
  expect shown_plan(tab) == "{setting} | {start}"
  expect headline(tab) == "Turning down to {setting} saves {saving}"
  expect tab.count(css(".late")) == 0
}

test "where the advice is to leave it, Show it plots the steady night" {
  tab = open_with_pinned_start(each(Example.cold_snap, :stone), :metric)
  tab.click("Show it")
  expect shown_plan(tab) == "20 °C | 06:30"
  expect headline(tab).starts_with("Staying at 20 °C all night")
}

test "Try that plots the plan that it named, on either scale and over a pinned start" {
  units = each(Units.all)
  tab = open_with_pinned_start(:winter, units)
  named = text_of(tab, ".idea")
  tab.click("Try that")
  [setting, start, saving] = tab.texts(css(".advice dd")) else panic("it's a setback")
  expect named == "With “Heat pump first”, {setting} would save {saving}. Try that"
  expect shown_plan(tab) == "{setting} | {start}"
  expect headline(tab) == "Turning down to {setting} saves {saving}"
  expect tab.is_disabled("Shown") and text_of(tab, ".idea") == ""
}

test "the latest start isn't given twice, and a saving that rounds away isn't advised" {
  tab = open_tab("/")
  expect advice_in(tab) == "19 °C | 05:21 | $0.09"
  enter(tab, "Electricity price", "0.01")
  turn_down_to(tab, 19)
  expect (shown_plan(tab), plan_bill(tab)) == ("19 °C | 05:21", "$0.15")
  expect labeled_advice_in(tab) == "Leave it at | 20 °C"
  tab.click("Show it")
  expect headline(tab) == "Staying at 20 °C all night costs $0.15"
}

test "with a morning peak, the advice is an earlier start, and both buttons plot their own" {
  tab = open_example("Morning peak")
  expect advice_in(tab)
    == "19 °C | 03:57 | $0.03 | The bill is $3.18. With the latest start, 05:21, it would be $3.58."
  tab.click("Show it")
  expect (shown_plan(tab), plan_bill(tab)) == ("19 °C | 03:57", "$3.18")
  expect tab.is_disabled("Shown") and not tab.is_checked("As late as possible")
  expect text_of(tab, ".idea")
    == "With “Heat pump first”, 17 °C would save $0.06, warming up from 02:21. Try that"
  tab.click("Try that")
  expect (shown_plan(tab), headline(tab)) == ("17 °C | 02:21", "Turning down to 17 °C saves $0.06")
}

test "the peak stays where it is when bedtime moves" {
  tab = open_example("Morning peak")
  tab.type("Bedtime", "23:00")
  tab.click("Show it")
  expect shown_plan(tab) == "19 °C | 03:57"
  expect (steady_bill(tab), plan_bill(tab)) == ("$3.05", "$3.02")
}

test "when it's cheap from 04:00, the warmest of the settings that tie is recommended" {
  tab = open_tab("/")
  enter(tab, "Electricity price", "0.4")
  add_change(tab, "04:00", "0.05")
  expect advice_in(tab)
    == "16 °C | 04:00 | $2.14 | The bill is $1.22. With the latest start, 04:58, it would be $1.25."
  tab.click("Show it")
  expect text_of(tab, "h2.tone-saving").ends_with("saves $2.14")
  expect (steady_bill(tab), plan_bill(tab)) == ("$3.36", "$1.22")
}

test "when it's cheap from wake-up, waiting for that is cheaper, but is no success" {
  tab = open_tab("/")
  enter(tab, "Electricity price", "0.4")
  add_change(tab, "06:30", "0.05")
  turn_down_to(tab, 19)
  tab.type("Start warming up", "510")
  expect (steady_bill(tab), plan_bill(tab)) == ("$4.67", "$3.85")
  expect headline(tab) == "At 19 °C you save $0.82, but wake up cold"
  expect tab.count(css("h2.tone-saving")) == 0
  expect advice_in(tab) == "19 °C | 05:21 | $0.14"
}
