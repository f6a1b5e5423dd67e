// The figures in the page tests were worked out apart from this program: from the exponential
// curves where the night is simple, and otherwise by a separate model in floating point.
import test_tabs { BrowserTab, css, open_tab }

pub fn text_of(tab: BrowserTab, selector: Str) -> Text { tab.texts(css(selector)).join(" | ") }

pub fn headline(tab: BrowserTab) -> Text { text_of(tab, ".verdict h2") }

// The night setting and the time to start warming up.
pub fn shown_plan(tab: BrowserTab) -> Text { text_of(tab, ".plan-control strong") }

// The slider counts half degrees from 14 °C, unless the limits have been changed.
pub fn turn_down_to(tab: BrowserTab, celsius: Int) {
  tab.type("Night setting", "{(celsius - 14) * 2}")
}

pub fn enter(tab: BrowserTab, label: Str, text: Str) {
  tab.type(label, text)
  tab.press("enter")
}

// Types in the night of rules/helpers.tests, where holding 20 °C takes 2 kW and costs $5.75.
pub fn open_paper_night() -> BrowserTab {
  tab = open_tab("/")
  for label in ["At bedtime", "At wake-up", "Three hours later"] { enter(tab, label, "0") }
  for label in ["Output when mild", "Output when cold"] { enter(tab, label, "10") }
  for label in ["Efficiency when mild", "Efficiency when cold"] { enter(tab, label, "2.5") }
  tab
}
