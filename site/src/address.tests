import test_tabs { BrowserTab, css, open_tab, wait }
import ./examples { Example }
import ./units { Units }
import ./views/helpers {
  enter, headline, listed_changes, open_paper_night, shown_plan, turn_down_to,
}

with test_tabs

test "a reload keeps the house, the plan and the units" {
  tab = open_paper_night()
  tab.type("Start warming up", "400")
  tab.click("°F")
  before = (headline(tab), shown_plan(tab))
  wait(1s)
  tab.reload()
  expect (headline(tab), shown_plan(tab)) == before
  expect tab.value("At bedtime") == "32"
}

test "a reload straight after a change keeps it" {
  tab = open_tab("/")
  enter(tab, "Heat loss", "310")
  tab.reload()
  expect tab.value("Heat loss") == "310"
}

test "a link that's copied at once has the last change, and opens on another device" {
  tab = open_paper_night()
  turn_down_to(tab, 18)
  tab.click("Copy link")
  expect tab.is_visible("The link to this night is copied.")
  copied = tab.copied() else panic("nothing was copied")
  expect copied.starts_with("http")
  query = copied.cut('?').1 else panic("the link has a query")
  expect headline(open_tab("/?{query}", browser: "phone"))
    == "Turning down to 18 °C costs $0.83 more"
}

test "the address can change in the middle of an entry without disturbing it" {
  tab = open_tab("/")
  tab.type("Stored warmth", "7.")
  wait(1s)
  expect tab.address().contains(".7000.")
  tab.press("5")
  expect tab.value("Stored warmth") == "7.5"
}

test "Back finds the figures again when examples are chosen by keyboard alone" {
  tab = open_tab("/")
  tab.press_in("Cold snap", "enter")
  for (heat_loss, example) in [("310", "Stone house"), ("320", "Drafty cabin")] {
    enter(tab, "Heat loss", heat_loss)
    tab.press_in(example, "enter")
  }

  tab.back()
  tab.press_in("Winter night", "enter")
  for heat_loss in ["320", "310"] {
    tab.back()
    expect tab.value("Heat loss") == heat_loss
  }
}

test "Back in the middle of an entry ends it, so that the box shows the figure that's in use" {
  tab = open_tab("/")
  enter(tab, "Heat loss", "310")
  tab.click("Drafty cabin")
  tab.type("Heat loss", "450")
  tab.back()
  expect tab.value("Heat loss") == "310"
  tab.type("Heat loss", "x")
  expect tab.is_visible("Enter 20 to 2000\u{a0}W/°C. It's still 310.")
}

test "a damaged link says so, and the page still works" {
  tab = open_tab("/?night=metric.1440.late")
  expect tab.is_visible("That link is damaged, so this is the opening example.")
  expect headline(tab) == "Turning down to 16 °C costs $2.39 more"
  expect open_tab("/").count(css(".toast")) == 0
}

test "any setup that a link can hold is drawn in full" (setup: Setup) {
  set_time_limit(10m)
  tab = open_tab("/?night={link.write(setup)}")
  expect headline(tab) != "" and tab.count(css(".toast")) == 0
  expect tab.count(css("#temperature .line, #power .area.mode-pump, .snapshot h3, .finding")) == 4
  expect tab.count(css("#meter, #ledger .empty")) == 1
  expect tab.count(css("#settings .badge, #settings .empty")) == 1
  expect not tab.screen().contains("NaN")
  tab.close()
}

type Step =
  | price(u8)
  | start(u8)
  | units(Units)
  | example(Example)
  | quarter_hour
  | undo
  | pause
  | reload

type Steps = List<Step> where it.size <= 8

fn choices(tab: BrowserTab) -> List<Text> {
  ["Heat loss", "At wake-up", "Electricity price"].map(label => tab.value(label))
    + [shown_plan(tab), headline(tab), "{tab.is_checked("As late as possible")}"]
    + ["{tab.is_checked("Start on a quarter hour")}"]
    + listed_changes(tab)
}

fn expect_back_to_undo(tab: BrowserTab, button: Str) {
  before = choices(tab)
  tab.click(button)
  after = choices(tab)
  if after == before { return }
  tab.back()
  expect choices(tab) == before
  tab.forward()
  expect choices(tab) == after
}

test "a reload changes nothing, and Back undoes any press that replaces the form" (steps: Steps) {
  set_time_limit(5m)
  tab = open_tab("/")
  enter(tab, "Heat loss", "310")
  for step in steps {
    match step {
      :price(cents) => enter(tab, "Electricity price", "1.{cents}")
      :start(minute) => {
        step_size = if tab.is_checked("Start on a quarter hour") { 15 } else { 1 }
        tab.type("Start warming up", "{Int(minute) / step_size * step_size}")
      }
      :units(units) => tab.click(units.label)
      :example(example) => expect_back_to_undo(tab, example.title)
      :quarter_hour => tab.click("Start on a quarter hour")
      :undo => if tab.count(css(".toast")) == 1 { expect_back_to_undo(tab, "Undo") }
      :pause => wait(1m)
      :reload => {
        before = choices(tab)
        tab.reload()
        expect choices(tab) == before
      }
    }
  }

  tab.close()
}
