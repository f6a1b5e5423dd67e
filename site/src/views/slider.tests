import test_tabs { BrowserTab, css, open_blank_tab, wait }
import ../fields { Field }
import ./helpers { enter, headline, shown_plan }

with test_tabs

fn open_phone() -> BrowserTab {
  tab = open_blank_tab()
  tab.add_touch_screen()
  tab.resize(390, 800)
  tab.visit("/")
  tab
}

// Puts a finger down at a share of the way along a slider, takes it through points that are
// measured from there, and lifts it.
fn stroke(tab: BrowserTab, slider: Str, share: F64, path: [(F64, F64)]) {
  box = tab.bounding_box(slider)
  (x, y) = (box.width * share, box.height / 2.0)
  tab.finger_down(slider, x, y)
  for (right, down) in path { tab.finger_move(slider, x + right, y + down) }
  tab.finger_up()
}

fn page_top(tab: BrowserTab) -> F64 { tab.bounding_box(css(".page")).y }

test "a swipe that begins on a slider scrolls the page, and changes nothing" {
  (slider, share) =
    each(("Heat loss slider", 0.8), ("Night setting", 0.8), ("Start warming up", 0.2))
  tab = open_phone()
  tab.hover(slider)
  (top, position) = (page_top(tab), tab.value(slider))
  stroke(tab, slider, share, [(0.0, -200.0)])
  expect page_top(tab) < top - 100.0
  expect tab.value("Heat loss") == "250" and tab.value(slider) == position
  expect shown_plan(tab) == "16 °C | 04:58" and tab.is_checked("As late as possible")
  expect headline(tab) == "Turning down to 16 °C costs $2.39 more"
}

// Straight, slanted, after a wobble to the side, and turning sideways once under way.
const swipes: List<List<(F64, F64)>> = [
  [(0.0, 80.0)],
  [(-40.0, 80.0)],
  [(6.0, 0.0), (6.0, 80.0)],
  [(0.0, 40.0), (70.0, 40.0)],
]

test "no swipe changes anything, wherever on any slider it begins" {
  set_time_limit(5m)
  tab = open_phone()
  tab.click("Morning peak")

  // This is between the slider's steps, so even a touch on the thumb itself could change it.
  enter(tab, "Heat loss", "253")
  sliders = Field.all.map(field => "{field.label} slider")
    + ["Price from 05:00 slider", "Price from 09:00 slider"]
    + ["Night setting", "Start warming up", "Time of night"]
  expect tab.count(css("[type=range]")) == sliders.size

  wait(1s)
  before = tab.screen()
  for number, slider in sliders {
    for turn, swipe in swipes {
      // It goes up or down, whichever has more of the screen.
      tab.focus(slider)
      sign = if tab.bounding_box(slider).y > 400.0 { -1.0 } else { 1.0 }
      path = swipe.map(((right, down)) => (right, down * sign))
      stroke(tab, slider, [0.31, 0.1, 0.6, 0.8][(number + turn) % 4], path)
    }

    wait(1s)
    expect tab.screen() == before
  }
}

test "a finger that goes sideways moves a slider as it goes, and can then stray up or down" {
  tab = open_phone()
  slider = "Heat loss slider"
  width = tab.bounding_box(slider).width
  tab.finger_down(slider, width * 0.3, 8.0)
  tab.finger_move(slider, width * 0.8, 8.0)
  expect tab.value("Heat loss") == "650"
  tab.finger_move(slider, width, -60.0)
  tab.finger_up()
  expect tab.value("Heat loss") == "800"
}

test "after a swipe, a slider still takes a tap, a short drag, the mouse and the keys" {
  way = each("tap", "short drag", "mouse", "keys")
  tab = open_phone()
  slider = "Heat loss slider"
  stroke(tab, slider, 0.1, [(0.0, -60.0)])
  match way {
    "tap" => stroke(tab, slider, 0.8, [])
    "short drag" => stroke(tab, slider, 0.8, [(1.0, 0.0)])
    "mouse" => {
      tab.point_at(slider, tab.bounding_box(slider).width * 0.8, 8.0)
      tab.pointer_down()
    }
    else => tab.press_in(slider, "right")
  }

  expect tab.value("Heat loss") == if way == "keys" { "260" } else { "650" }
}
