import test_tabs { BrowserTab, css, open_blank_tab, wait }
import ./helpers { headline, shown_plan }

with test_tabs

fn open_phone() -> BrowserTab {
  tab = open_blank_tab()
  tab.add_touch_screen()
  tab.resize(390, 800)
  tab.visit("/")
  tab
}

// Puts a finger down at a share of the way along a slider, takes it through points that are
// measured from there, and lifts it.
fn stroke(tab: BrowserTab, slider: Str, share: F64, path: [(F64, F64)]) {
  box = tab.bounding_box(slider)
  (x, y) = (box.width * share, box.height / 2.0)
  tab.finger_down(slider, x, y)
  for (right, down) in path { tab.finger_move(slider, x + right, y + down) }
  tab.finger_up()
}

fn page_top(tab: BrowserTab) -> F64 { tab.bounding_box(css(".page")).y }

test "a swipe that begins on a slider scrolls the page, and changes nothing" {
  (slider, share) =
    each(("Heat loss slider", 0.8), ("Night setting", 0.8), ("Start warming up", 0.2))
  tab = open_phone()
  tab.hover(slider)
  (top, position) = (page_top(tab), tab.value(slider))
  stroke(tab, slider, share, [(0.0, -200.0)])
  expect page_top(tab) < top - 100.0
  expect tab.value("Heat loss") == "250" and tab.value(slider) == position
  expect shown_plan(tab) == "16 °C | 04:58" and tab.is_checked("As late as possible")
  expect headline(tab) == "Turning down to 16 °C costs $2.39 more"
}
