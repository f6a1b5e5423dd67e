import test_tabs { BrowserTab, css, open_tab }
import ./helpers {
  add_change, advice_in, change_row, copy_link, enter, headline, listed_changes, open_example,
  open_link, open_paper_night, steady_bill, text_of, turn_down_to,
}

with test_tabs

fn results(tab: BrowserTab) -> Text { text_of(tab, "#results") }

const outside_changes: List<Text> = ["Price from 21:00: 0.25", "Price from 09:30: 2"]

fn open_with_outside_changes() -> BrowserTab {
  tab = open_tab("/")
  enter(tab, "Electricity price", "0.4")
  add_change(tab, "09:30", "2")
  add_change(tab, "21:00", "0.25")
  tab
}

test "a change that's added, edited and removed reaches the bill" {
  tab = open_paper_night()
  turn_down_to(tab, 20)

  // Holding steady takes 14 kWh before 05:00, and 9 after.
  add_change(tab, "05:00", "1")
  expect headline(tab) == "Staying at 20 °C all night costs $12.50"
  tab.type("Price from 05:00 slider", "0.5")
  expect headline(tab) == "Staying at 20 °C all night costs $8.00"
  tab.type("Change 1 at", "06:00")
  expect headline(tab) == "Staying at 20 °C all night costs $7.50"
  tab.click("Remove the change at 06:00")
  expect headline(tab) == "Staying at 20 °C all night costs $5.75"
  expect tab.is_focused("Add a price change")
}

test "adding a change alters nothing, and a fifth can't be added" {
  tab = open_tab("/")
  add_change(tab, "05:00", "0.35")
  before = results(tab)
  for count in 2..=4 {
    tab.click("Add a price change")
    expect results(tab) == before and tab.is_focused("Change {count} at")
  }

  expect tab.is_disabled("Add a price change")
  tab.click("Remove the change at 06:00")
  expect listed_changes(tab) == ["05:00", "07:00", "08:00"].map(time => "Price from {time}: 0.35")
  expect not tab.is_disabled("Add a price change")
}

test "changes outside the night are listed in order, and only set its opening price" {
  tab = open_with_outside_changes()
  expect listed_changes(tab) == outside_changes
  expect results(tab) == results(open_tab("/"))
}

test "a change's price is refused as the first price is" {
  tab = open_with_outside_changes()
  enter(tab, "Price from 21:00", each("2.5", "0.009", "", "1,200,0"))
  expect text_of(tab, ".complaint") == "Enter 0.01 to 2 $/kWh. It's still 0.25."
  expect listed_changes(tab) == outside_changes
  enter(tab, "Price from 21:00", "0,125")
  expect (text_of(tab, ".complaint"), tab.value("Price from 21:00")) == ("", "0.125")
}

test "every quarter hour from 19:00 to 12:45 is offered, but for those of the other changes" {
  tab = open_with_outside_changes()
  times = tab.texts(css("{change_row(2)} option"))
  expect (times.size, times[0], times[1], times[71]) == (72, "19:00", "19:15", "12:45")
  expect text_of(tab, "{change_row(1)} option:disabled") == "09:30"
  expect text_of(tab, "{change_row(2)} option:disabled") == "21:00"
}

test "the arrow keys carry a change past another, and stay with it" {
  tab = open_tab("/")
  add_change(tab, "05:00", "0.35")
  add_change(tab, "05:15", "0.12")
  tab.focus("Change 1 at")
  for _ in 0..2 { tab.press("down") }
  expect listed_changes(tab) == ["Price from 05:15: 0.12", "Price from 05:45: 0.35"]
  expect [1, 2].map(nth => tab.value("Change {nth} at")) == ["1035", "1065"]
  expect tab.is_focused("Change 2 at")
}

test "a change keeps its price and the focus after others have been moved, removed and added" {
  tab = open_example("Morning peak")
  tab.type("Change 1 at", "10:00")
  tab.click("Remove the change at 09:00")
  tab.click("Add a price change")
  expect listed_changes(tab) == ["Price from 10:00: 0.35", "Price from 11:00: 0.35"]
  expect tab.is_focused("Change 2 at")
  enter(tab, "Price from 11:00", "0.2")
  tab.type("Change 2 at", "03:15")
  expect listed_changes(tab) == ["Price from 03:15: 0.2", "Price from 10:00: 0.35"]
  expect tab.is_focused("Change 1 at")
  expect steady_bill(tab) == "$2.57"
  expect advice_in(tab)
    == "19 °C | 02:17 | $0.02 | The bill is $2.55. With the latest start, 05:21, it would be $2.67."
}

test "a complaint about a price is never left under another time" {
  // All three changes have one price, so only their times tell them apart.
  tab = open_tab("/")
  for time in ["03:00", "04:00", "05:00"] { add_change(tab, time, "0.25") }
  enter(tab, "Price from 04:00", "3")
  expect tab.count(css(".complaint")) == 1
  match each("move it", "remove it", "remove the one before") {
    "move it" => tab.type("Change 2 at", "06:00")
    "remove it" => tab.click("Remove the change at 04:00")
    else => tab.click("Remove the change at 03:00")
  }

  expect tab.count(css(".complaint")) == 0
}

test "a reload, a copied link, Undo, Back and a switch of units keep the changes" {
  tab = open_with_outside_changes()
  tab.reload()
  expect listed_changes(tab) == outside_changes

  expect listed_changes(open_link(copy_link(tab))) == outside_changes

  tab.click("Cold snap")
  expect listed_changes(tab).is_empty()
  tab.click("Undo")
  expect listed_changes(tab) == outside_changes
  tab.click("Stone house")
  tab.back()
  expect listed_changes(tab) == outside_changes

  tab.click("°F")
  expect listed_changes(tab) == ["Price from 9:00 pm: 0.25", "Price from 9:30 am: 2"]
}
