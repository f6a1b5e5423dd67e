// The figures in the page tests were worked out apart from this program: from the exponential
// curves where the night is simple, and otherwise by a separate model in floating point.
import test_tabs { BrowserTab, css, open_tab }
import ../fields { Field }
import ../link
import ../setup { Setup }

pub fn text_of(tab: BrowserTab, selector: Str) -> Text { tab.texts(css(selector)).join(" | ") }

pub fn headline(tab: BrowserTab) -> Text { text_of(tab, ".verdict h2") }

// The night setting and the time to start warming up.
pub fn shown_plan(tab: BrowserTab) -> Text { text_of(tab, ".plan-control strong") }

// The recommended setting, start and saving, and then what's said of its latest start, if anything.
pub fn advice_in(tab: BrowserTab) -> Text { text_of(tab, ".advice dd, .latest") }

// The same, with each figure's label before it.
pub fn labeled_advice_in(tab: BrowserTab) -> Text { text_of(tab, ".advice :is(dt, dd), .latest") }

pub fn steady_bill(tab: BrowserTab) -> Text { text_of(tab, "#ledger dl > :first-child dd") }

pub fn plan_bill(tab: BrowserTab) -> Text { text_of(tab, "#ledger .total dd") }

// The selector for a row of the table of settings, counting from 1.
pub fn table_row(nth: Int) -> Text { "#settings tbody tr:nth-child({nth} of :has(.row-link))" }

pub fn listed_settings(tab: BrowserTab) -> Text { text_of(tab, "#settings .row-link") }

// The slider counts half degrees from 14 °C, unless the limits have been changed.
pub fn turn_down_to(tab: BrowserTab, celsius: Int) {
  tab.type("Night setting", "{(celsius - 14) * 2}")
}

pub fn enter(tab: BrowserTab, label: Str, text: Str) {
  tab.type(label, text)
  tab.press("enter")
}

pub fn open_example(title: Str) -> BrowserTab {
  tab = open_tab("/")
  tab.click(title)
  tab
}

// A link here is just what follows "?night=" in an address.
pub fn link_in(address: Str) -> Text { address.cut_text("?night=").1 else panic("it has no night") }

pub fn copy_link(tab: BrowserTab) -> Text {
  tab.click("Copy link")
  link_in(tab.copied() else panic("nothing was copied"))
}

// It's opened on another device, which shares nothing with a tab from `open_tab`.
pub fn open_link(text: Str) -> BrowserTab { open_tab("/?night={text}", browser: "phone") }

pub fn open_setup(setup: Setup) -> BrowserTab { open_tab("/?night={link.write(setup)}") }

// Types in the night of rules/helpers.tests, where holding 20 °C takes 2 kW and costs $5.75.
pub fn open_paper_night() -> BrowserTab {
  tab = open_tab("/")
  for label in ["At bedtime", "At wake-up", "Three hours later"] { enter(tab, label, "0") }
  for label in ["Output when mild", "Output when cold"] { enter(tab, label, "10") }
  for label in ["Efficiency when mild", "Efficiency when cold"] { enter(tab, label, "2.5") }
  tab
}

// A percentage in an element's style, such as its "left".
pub fn percent(tab: BrowserTab, selector: Str, property: Str) -> F64 {
  style = tab.attribute(css(selector), "style") else panic("it has no style")
  after = style.cut_text("{property}:").1 else panic("it has no {property}")
  after.cut('%').0.trim().to_float() else panic("that isn't a percentage")
}

// Reads a curve as a person would, against the labels of its plot's first two gridlines.
pub fn read_curve(tab: BrowserTab, plot: Str, curve: Str, x: Int) -> F64 {
  path = tab.attribute(css("{plot} {curve}"), "d") else panic("the curve isn't drawn")
  point = path.words().list().filter(word => word[1..].starts_with("{x},"))

  // Where a curve steps, the second point at this x has the value that follows.
  y = point[min(1, point.size - 1)].cut(',').1?.to_float() else panic("that isn't a point")
  values = tab.texts(css("{plot} .gridline")).map(label => leading_number(label))
  tops = [1, 2].map(nth => percent(tab, "{plot} .gridline:nth-child({nth})", "top"))
  values[0] + (y - tops[0]) / (tops[1] - tops[0]) * (values[1] - values[0])
}

fn leading_number(label: Str) -> F64 {
  digits = label.replace("−", "-").replace("$", "").replace("°", "").cut(' ').0.to_float()
  digits else panic("{label} isn't a number")
}

// Adds a change after the others. Its time is as the page shows it.
pub fn add_change(tab: BrowserTab, time: Str, price: Str) {
  tab.click("Add a price change")
  tab.type("Change {tab.count(css(".change"))} at", time)
  enter(tab, "Price from {time}", price)
}

// The selector for a price change, counting from 1.
pub fn change_row(nth: Int) -> Text { ":nth-child({nth} of .change)" }

// Each change's label and price, as they're listed.
pub fn listed_changes(tab: BrowserTab) -> List<Text> {
  labels = tab.texts(css(".change .field label"))
  List.filled_by(labels.size, index => {
    price = tab.value(css("{change_row(index + 1)} .input input"))
    "{labels[index]}: {price}"
  })
}

pub fn plot_latest_start(tab: BrowserTab, celsius: Int) { tab.click("{celsius}\u{a0}°C") }

// Types over each temperature what its box already reads.
pub fn expect_no_change_from_retyping(tab: BrowserTab) {
  before = text_of(tab, "#results")
  for field in Field.all {
    if field.measure is :temperature | :degrees { enter(tab, field.label, tab.value(field.label)) }
  }

  expect text_of(tab, "#results") == before
}
