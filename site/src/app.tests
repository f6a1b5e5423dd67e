import test_tabs { css, open_tab, wait }
import ./views/helpers { advice_in, enter, headline, open_example, plan_bill, steady_bill, text_of }

with test_tabs

// These figures were read from the page, and are here to keep README.md true.
test "the example in README.md runs as it's shown" {
  tab = open_tab("/")
  enter(tab, "Heat loss", "300")
  expect headline(tab) == "Turning down to 16 °C costs $2.45 more"
  expect text_of(tab, ".joins") == "Backup joins at 04:53"
  expect (steady_bill(tab), plan_bill(tab)) == ("$4.62", "$7.07")
  expect advice_in(tab) == "19 °C | 05:07 | $0.11"
  tab.click("Show it")
  expect (text_of(tab, ".joins"), plan_bill(tab)) == ("", "$4.51")
  expect headline(tab) == "Turning down to 19 °C saves $0.11"
}

test "no run of clicks and typing breaks the page" {
  set_time_limit(120s)
  open_tab("/").run_random_steps(80)
}

test "nothing is cut off on a phone, a tablet or a laptop" {
  set_time_limit(120s)
  tab = open_tab("/")
  tab.click("°F")
  for width in [360, 640, 768, 1024, 1280] {
    tab.resize(width, 800)
    expect not tab.overflows_horizontally(css("html"))
    (panel, amount) = (
      tab.bounding_box(css("#settings")),
      tab.bounding_box(css("#settings tr:has([aria-current=true]) .difference span")),
    )
    expect amount.x + amount.width < panel.x + panel.width
    expect tab.bounding_box(css("#settings table")).width
      <= tab.bounding_box(css("#settings hgroup")).width + 1.0
  }
}

test "a phone's table has a heading for each column that's left, and doesn't scroll sideways" {
  tab = open_tab("/")
  tab.resize(360, 800)
  expect tab.texts(css("#settings th"))
    == ["Setting", "Latest start", "Against steady", "Cheapest start"]
  expect tab.texts(css("#settings tr:has([aria-current=true]) td"))
    == ["16 °C", "04:58 $6.24", "+$2.39", "16 °C, 23:36 $3.84"]
  (panel, table) = (tab.bounding_box(css("#settings")), tab.bounding_box(css("#settings table")))
  expect table.width < panel.width
}

test "on a phone, the form is a press away and the verdict stays in sight of it" {
  tab = open_tab("/")
  tab.resize(390, 800)
  tab.click("Enter your own")
  wait(1s)
  expect 0.0 <= tab.bounding_box(css("#field-heat_loss")).y < 400.0
  enter(tab, "Electricity price", "0.5")
  expect tab.bounding_box(css(".pinned")).y.is_near(0.0, 1.0)
  expect tab.has_text(css(".pinned"), "costs $4.77 more")
  tab.click("Charts")
  wait(1s)
  expect 0.0 <= tab.bounding_box(css("#temperature")).y < 800.0
}

test "no line can end between a figure and its unit" {
  tab = open_example("Morning peak")
  tab.click(each("°C", "°F"))
  enter(tab, "Heat loss", "0")
  for start in ["441", "442"] {
    tab.type("Start warming up", start)
    words = tab.screen().split(' ').list()
    units = ["°", "kW", "kBtu", "W/", "Btu", "hours", "min", "am", "pm"]
    for index in 1..words.size {
      if words[index - 1].bytes.last()?.is_digit() == true {
        expect words[index] != "h" and not units.any(unit => words[index].starts_with(unit))
      }
    }
  }

  expect tab.has_text(css(".finding"), "\u{a0}°")
}
