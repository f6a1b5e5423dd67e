// "Start on a quarter hour", across the whole page.
import test_tabs { BrowserTab, css, open_tab }
import ../examples { Example }
import ../rules/helpers as nights { at, celsius, with_changes }
import ../rules/scenario { Scenario }
import ../setup { Setup }
import ./helpers {
  advice_in, copy_link, enter, headline, labeled_advice_in, listed_changes, open_example, open_link,
  open_setup, plan_bill, shown_plan, table_row, text_of,
}

with test_tabs

const box = "Start on a quarter hour"

fn open_with_setback(title: Str, deepest_setback: Str) -> BrowserTab {
  tab = open_example(title)
  enter(tab, "Turn down by at most", deepest_setback)
  tab
}

fn plan_and_bill(tab: BrowserTab) -> Text { "{shown_plan(tab)} | {plan_bill(tab)}" }

// A row's latest start and its bill, and then its cheapest.
fn starts_in_row(tab: BrowserTab, nth: Int) -> Text {
  text_of(tab, "{table_row(nth)} td:is(:nth-child(2), :nth-child(5), .cheapest)")
}

test "the advice and both starts in each row are on the quarter hour, with their own bills" {
  tab = open_with_setback("Drafty cabin", "1.5")
  expect not tab.is_checked(box) and advice_in(tab) == "19 °C | 06:03 | $0.23"
  tab.click(box)
  expect advice_in(tab) == "19 °C | 06:00 | $0.23"
  tab.click("Show it")
  expect plan_and_bill(tab) == "19 °C | 06:00 | $5.93" and tab.is_disabled("Shown")
  expect starts_in_row(tab, 2) == "06:15 | $6.04 | 19.5 °C, 06:15 $6.04"
  expect starts_in_row(tab, 4) == "06:15 | $5.98 | 18.5 °C, 06:15 $5.98"
}

test "so is the other thermostat's start" {
  tab = open_with_setback("Drafty cabin", "1.5")
  tab.click(box)
  expect text_of(tab, ".idea") == "With “Heat pump first”, 18.5 °C would save $0.34. Try that"
  tab.click("Try that")
  expect plan_and_bill(tab) == "18.5 °C | 05:45 | $5.82" and tab.is_checked(box)
  tab.click(box)
  expect shown_plan(tab) == "18.5 °C | 05:52" and advice_in(tab).contains("05:52")
}

test "as late as possible is on the quarter hour, and the advice can still be to leave it" {
  tab = open_with_setback("Cold snap", "2.5")
  expect plan_and_bill(tab) == "17.5 °C | 05:21 | $13.58"
  expect headline(tab) == "Turning down to 17.5 °C costs $1.09 more"
  tab.click(box)
  expect labeled_advice_in(tab) == "Leave it at | 20 °C"
  expect text_of(tab, "#settings tr:has(.row-link) td:nth-child(2)")
    == "steady | 06:15 | 06:00 | 05:45 | 05:30 | 05:15"
  expect plan_and_bill(tab) == "17.5 °C | 05:15 | $13.60" and tab.is_checked("As late as possible")
  expect headline(tab) == "Turning down to 17.5 °C costs $1.11 more"
  expect text_of(tab, ".reason").starts_with("Up to 05:15 ")
}

test "a pinned start is shown rounded, and gets its minute back unless another has been chosen" {
  tab = open_with_setback("Cold snap", "2.5")

  // This is in Chromium, which moves a slider's value onto its step.
  tab.resize(1280, 800)
  tab.type("Start warming up", "353")
  expect plan_and_bill(tab) == "17.5 °C | 03:53 | $13.81"
  tab.click(box)
  expect (plan_and_bill(tab), tab.value("Start warming up")) == ("17.5 °C | 04:00 | $13.80", "360")
  tab.click(box)
  expect (plan_and_bill(tab), tab.value("Start warming up")) == ("17.5 °C | 03:53 | $13.81", "353")
  tab.press_in("Start warming up", "left")
  expect shown_plan(tab) == "17.5 °C | 03:52"
  tab.click(box)
  expect plan_and_bill(tab) == "17.5 °C | 03:45 | $13.84"
  tab.press_in("Start warming up", "right")
  expect shown_plan(tab) == "17.5 °C | 04:00"
  tab.press_in("Start warming up", "right")
  expect plan_and_bill(tab) == "17.5 °C | 04:15 | $13.76"
  tab.click(box)
  expect shown_plan(tab) == "17.5 °C | 04:15"
  tab.click(box)
  for (key, time) in [("home", "22:00"), ("end", "06:30")] {
    tab.press_in("Start warming up", key)
    expect shown_plan(tab) == "17.5 °C | {time}"
  }
}

test "a cheapest start that isn't the latest is on the quarter hour, and so is the latest" {
  tab = open_tab("/")
  tab.click("°F")
  enter(tab, "Shuts off below", "32.9")
  enter(tab, "Turn down by at most", "1")
  expect advice_in(tab).starts_with("67 °F | 5:03 am |")
    and advice_in(tab).contains("start, 5:50 am,")
  tab.click(box)
  expect advice_in(tab)
    == "67 °F | 5:00 am | $0.04 | The bill is $4.92. With the latest start, 5:45 am, it would be $5.47."
  tab.click("Show it")
  expect plan_and_bill(tab) == "67 °F | 5:00 am | $4.92"
}

test "a start isn't rounded forward if that wakes up cold, unless it was pinned" {
  tab = open_example("Drafty cabin")
  tab.click("Show it")
  expect shown_plan(tab) == "10 °C | 05:23"
  tab.click(box)
  expect advice_in(tab) == "10 °C | 05:15 | $0.99"
  expect plan_and_bill(tab) == "10 °C | 05:15 | $5.17" and tab.count(css(".late")) == 0
  tab.click(box)
  tab.click("As late as possible")
  tab.click(box)
  expect shown_plan(tab) == "10 °C | 05:30"
  expect tab.count(css(".late")) == 1 and tab.count(css("h2.tone-saving")) == 0
}

test "the nearest quarter hour isn't advised if the slider has a cheaper one" {
  tab = open_example("Morning peak")
  expect advice_in(tab).starts_with("19 °C | 03:57 |")
  tab.click(box)
  expect advice_in(tab).starts_with("19 °C | 03:45 | $0.03 | The bill is $3.18.")
  tab.click("Show it")
  expect plan_and_bill(tab) == "19 °C | 03:45 | $3.18"
  tab.press_in("Start warming up", "right")
  expect plan_and_bill(tab) == "19 °C | 04:00 | $3.20"
}

test "each start in the table plots as it's named, on a quarter hour and warm in time" {
  set_time_limit(120s)
  tab = open_with_setback(each(Example.winter, :patient, :morning_peak, :cabin).title, "3")
  tab.click(box)
  for nth in 2..=7 {
    row = table_row(nth)
    tab.click(css("{row} .row-link"))
    expect plan_and_bill(tab) == text_of(tab, "{row} td:is(:nth-child(-n + 2), :nth-child(5))")
    expect_warm_from_a_quarter_hour(tab)
    tab.click(css("{row} .cheapest-plan"))
    expect plan_and_bill(tab) == text_of(tab, "{row} :is(.row-link, .time, .time + span)")
    expect_warm_from_a_quarter_hour(tab)
  }
}

fn expect_warm_from_a_quarter_hour(tab: BrowserTab) {
  expect [":00", ":15", ":30", ":45"].any(minutes => shown_plan(tab).ends_with(minutes))
  expect text_of(tab, ".wake-up") == "The house is at 20 °C when you wake at 06:30."
}

test "the backup and the minute's panel can still give any minute" {
  tab = open_example("Cold snap")
  tab.click(box)
  expect text_of(tab, ".joins") == "Backup joins at 01:51"
  tab.type("Time of night", "233")
  expect text_of(tab, ".snapshot h3").starts_with("01:53 ")
}

// The drafty cabin, turned down to 18.5 °C, with a price that drops at 04:00.
const cheap_dawn = Setup {
  entered: with_changes(
    Scenario { ..Example.cabin.scenario(), deepest_setback: celsius(1, tenths: 5), price: 400 },
    [(at(4), 50)],
  ),
  setting: celsius(18, tenths: 5),
}

fn expect_ticked_with_its_change(tab: BrowserTab) {
  expect tab.is_checked(box) and listed_changes(tab) == ["Price from 04:00: 0.05"]
  expect advice_in(tab) == "18.5 °C | 06:15 | $0.55"
  expect plan_and_bill(tab) == "18.5 °C | 06:15 | $4.83"
}

test "a reload, a link, the units, Undo and Back keep the box" {
  tab = open_setup(cheap_dawn)
  expect not tab.is_checked(box) and advice_in(tab).starts_with("18.5 °C | 06:17 |")
  tab.click(box)
  expect_ticked_with_its_change(tab)
  tab.reload()
  expect_ticked_with_its_change(tab)
  expect_ticked_with_its_change(open_link(copy_link(tab)))
  for units in ["°F", "°C"] { tab.click(units) }
  expect_ticked_with_its_change(tab)
  tab.click("Winter night")
  expect tab.is_checked(box) and advice_in(tab) == "19 °C | 05:15 | $0.09"
  expect text_of(tab, ".examples [aria-pressed=true]") == "Winter night"
  tab.click("Undo")
  expect_ticked_with_its_change(tab)
  tab.click("Cold snap")
  tab.back()
  expect_ticked_with_its_change(tab)
}

test "Undo leaves the box as it has been set since the example" {
  was_ticked = each(false, true)
  tab = open_setup(cheap_dawn)
  if was_ticked { tab.click(box) }
  tab.click("Cold snap")
  expect tab.is_checked(box) == was_ticked
  tab.click(box)
  tab.click("Undo")
  expect tab.value("Heat loss") == "400" and tab.is_checked(box) != was_ticked
}

test "a pinned start keeps its own minute through a reload" {
  tab = open_tab("/")
  tab.type("Start warming up", "353")
  tab.click(box)
  tab.reload()
  expect shown_plan(tab) == "16 °C | 04:00"
  tab.click(box)
  expect shown_plan(tab) == "16 °C | 03:53"
}

test "the page doesn't speak for the minutes that it no longer tries" {
  tab = open_example("Cold snap")
  note = "Only starts on a quarter hour are counted."
  expect not text_of(tab, "#settings hgroup p").ends_with(note)
  tab.click(box)
  expect text_of(tab, "#settings hgroup p").ends_with(note)
  expect text_of(tab, ".idea")
    == "No lower setting saves a cent, on whichever quarter hour it starts warming up."
  expect tab.is_visible("Starts on the quarter hour")
}
