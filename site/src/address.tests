import test_tabs { BrowserTab, css, open_tab, wait }
import ./examples { Example }
import ./units { Units }
import ./views/helpers {
  copy_link, enter, headline, link_in, listed_changes, open_example, open_link, open_paper_night,
  open_setup, shown_plan, turn_down_to,
}

with test_tabs

const damage_warning = "That link is damaged, so this is the opening example."

test "a reload keeps the house, the plan and the units" {
  tab = open_paper_night()
  tab.type("Start warming up", "400")
  tab.click("°F")
  before = (headline(tab), shown_plan(tab))
  wait(1s)
  tab.reload()
  expect (headline(tab), shown_plan(tab)) == before
  expect tab.value("At bedtime") == "32"
}

test "a reload straight after a change keeps it" {
  tab = open_tab("/")
  enter(tab, "Heat loss", "310")
  tab.reload()
  expect tab.value("Heat loss") == "310"
}

test "a link that's copied at once has the last change, and opens on another device" {
  tab = open_paper_night()
  turn_down_to(tab, 18)
  copied = copy_link(tab)
  expect tab.is_visible("The link to this night is copied.")
  expect tab.copied()?.starts_with("http") == true
  expect headline(open_link(copied)) == "Turning down to 18 °C costs $0.83 more"
}

test "the address can change in the middle of an entry without disturbing it" {
  tab = open_tab("/")
  tab.type("Stored warmth", "7.")
  wait(1s)
  expect tab.address().contains(".7000.")
  tab.press("5")
  expect tab.value("Stored warmth") == "7.5"
}

test "Back finds the figures again when examples are chosen by keyboard alone" {
  tab = open_tab("/")
  tab.press_in("Cold snap", "enter")
  for (heat_loss, example) in [("310", "Stone house"), ("320", "Drafty cabin")] {
    enter(tab, "Heat loss", heat_loss)
    tab.press_in(example, "enter")
  }

  tab.back()
  tab.press_in("Winter night", "enter")
  for heat_loss in ["320", "310"] {
    tab.back()
    expect tab.value("Heat loss") == heat_loss
  }
}

test "Back in the middle of an entry ends it, so that the box shows the figure that's in use" {
  tab = open_tab("/")
  enter(tab, "Heat loss", "310")
  tab.click("Drafty cabin")
  tab.type("Heat loss", "450")
  tab.back()
  expect tab.value("Heat loss") == "310"
  tab.type("Heat loss", "x")
  expect tab.is_visible("Enter 20 to 2000\u{a0}W/°C. It's still 310.")
}

test "a damaged link says so, and the page still works" {
  tab = open_link("metric.1440.late")
  expect tab.is_visible(damage_warning)
  expect headline(tab) == "Turning down to 16 °C costs $2.39 more"
  expect open_tab("/").count(css(".toast")) == 0
}

// The link opens with this headline and no warning, and is turned down wherever it's cut. Only some
// of the cuts are opened as a page, since that's slow.
fn expect_to_open_only_whole(figures: Str, verdict: Str) -> BrowserTab {
  tab = open_link(figures)
  for size in [figures.size - 10, figures.size - 1, 1, 0] {
    tab.visit("/?night={figures[..size]}")
    expect tab.is_visible(damage_warning)
    expect headline(tab) == "Turning down to 16 °C costs $2.39 more"
  }

  for size in 0..figures.size { expect link.read(figures[..size]) is none }
  tab.visit("/?night={figures}")
  expect headline(tab) == verdict and not tab.is_visible(damage_warning)
  tab
}

test "a copied link that's cut short says that it's damaged" {
  (example, is_ticked, verdict) = each(
    ("Morning peak", false, "19 °C costs $0.37 more"),
    ("Morning peak", true, "19 °C costs $0.38 more"),
    ("Winter night", false, "16 °C costs $2.39 more"),
  )
  tab = open_example(example)
  if is_ticked { tab.click("Start on a quarter hour") }
  opened = expect_to_open_only_whole(copy_link(tab), "Turning down to {verdict}")
  expect opened.is_checked("Start on a quarter hour") == is_ticked
}

test "so does an address that was written after an edit, and then cut" {
  tab = open_tab("/")
  enter(tab, "Electricity price", "0.5")
  wait(1s)
  _ = expect_to_open_only_whole(link_in(tab.address()), "Turning down to 16 °C costs $4.77 more")
}

const older_link = "metric.1710.latest.rush.600.1110.2500.6000.450.0.270.12000.38000.8000.25000"
  + ".-1800.10000.90.1800.540.120.1020.350.1260.120"

test "an older link still opens, and what's copied from there can't be cut" {
  (mark, amount) = each(("", "$0.37"), (".quarters", "$0.38"))
  verdict = "Turning down to 19 °C costs {amount} more"
  tab = open_link("{older_link}{mark}")
  expect headline(tab) == verdict and not tab.is_visible(damage_warning)
  expect tab.is_checked("Start on a quarter hour") == (mark != "")
  copied = copy_link(tab)
  _ = expect_to_open_only_whole(copied, verdict)
  expect link_in(tab.address()) == copied
}

test "any setup that a link can hold is drawn in full" (setup: Setup) {
  set_time_limit(10m)
  tab = open_setup(setup)
  expect headline(tab) != "" and tab.count(css(".toast")) == 0
  expect tab.count(css("#temperature .line, #power .area.mode-pump, .snapshot h3, .finding")) == 4
  expect tab.count(css("#meter, #ledger .empty")) == 1
  expect tab.count(css("#settings .badge, #settings .empty")) == 1
  expect not tab.screen().contains("NaN")
  tab.close()
}

type Step =
  | price(u8)
  | start(u8)
  | units(Units)
  | example(Example)
  | quarter_hour
  | undo
  | pause
  | reload

type Steps = List<Step> where it.size <= 8

fn choices(tab: BrowserTab) -> List<Text> {
  ["Heat loss", "At wake-up", "Electricity price"].map(label => tab.value(label))
    + [shown_plan(tab), headline(tab), "{tab.is_checked("As late as possible")}"]
    + ["{tab.is_checked("Start on a quarter hour")}"]
    + listed_changes(tab)
}

fn expect_back_to_undo(tab: BrowserTab, button: Str) {
  before = choices(tab)
  tab.click(button)
  after = choices(tab)
  if after == before { return }
  tab.back()
  expect choices(tab) == before
  tab.forward()
  expect choices(tab) == after
}

test "a reload changes nothing, and Back undoes any press that replaces the form" (steps: Steps) {
  set_time_limit(5m)
  tab = open_tab("/")
  enter(tab, "Heat loss", "310")
  for step in steps {
    match step {
      :price(cents) => enter(tab, "Electricity price", "1.{cents}")
      :start(minute) => {
        step_size = if tab.is_checked("Start on a quarter hour") { 15 } else { 1 }
        tab.type("Start warming up", "{Int(minute) / step_size * step_size}")
      }
      :units(units) => tab.click(units.label)
      :example(example) => expect_back_to_undo(tab, example.title)
      :quarter_hour => tab.click("Start on a quarter hour")
      :undo => if tab.count(css(".toast")) == 1 { expect_back_to_undo(tab, "Undo") }
      :pause => wait(1m)
      :reload => {
        before = choices(tab)
        tab.reload()
        expect choices(tab) == before
      }
    }
  }

  tab.close()
}
