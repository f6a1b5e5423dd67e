import test_tabs { BrowserTab, css, open_tab }
import ./helpers { enter, open_paper_night, percent, read_curve, text_of }

with test_tabs

fn mark(tab: BrowserTab) -> List<Text> {
  ["x", "width"].map(name => tab.attribute(css("rect.tonight"), name) else "")
}

test "the curves cross at the balance point" {
  tab = open_tab("/")

  // The pump gives 10 + 0.24 t kW and the house needs 5 - 0.25 t, which are equal at -10.2 °C.
  expect text_of(tab, ".finding")
    == "At tonight's low of 0 °C the pump has 5 kW to spare, and its "
      + "COP is 3.1 to the backup's 1. It can hold the house alone down to −10.2 °C outdoors."

  // The x of a point is in tenths of a degree above -40 °C.
  for (x, given, needed) in [
    (400, 10.0, 5.0), (298, 7.55, 7.55), (150, 0.0, 11.25), (550, 12.0, 1.25),
  ] {
    expect read_curve(tab, "#curves", ".mode-pump", x).is_near(given, 0.01)
    expect read_curve(tab, "#curves", ".indoor", x).is_near(needed, 0.01)
  }

  expect mark(tab) == ["400", "50"]
  expect text_of(tab, ".degrees span") == "−40° | −30° | −20° | −10° | 0° | 10°"
  expect percent(tab, ".degrees span:nth-child(5)", "left").is_near(100.0 * 40.0 / 55.0, 0.01)
}

test "a pump that falls short, or has stopped, is described" {
  tab = open_tab("/")
  enter(tab, "At wake-up", "-15")
  expect text_of(tab, ".finding")
    .starts_with("At tonight's low of −15 °C the pump falls 2.4 kW short")
  enter(tab, "Shuts off below", "-5")
  expect text_of(tab, ".finding")
    == "At tonight's low of −15 °C the pump gives nothing. "
      + "It can hold the house alone down to −5 °C outdoors."
}

test "a pump that copes in any of this weather, or in none, has no balance point" {
  // At -40 °C, 200 W/°C needs just the 12 kW that this pump gives.
  tab = open_tab("/")
  enter(tab, "Output when cold", "12")
  enter(tab, "Shuts off below", "-40")
  enter(tab, "Heat loss", "200")
  expect text_of(tab, ".finding").ends_with("It can hold the house alone in any of this weather.")
  enter(tab, "Heat loss", "201")
  expect text_of(tab, ".finding").ends_with("alone down to −39.7 °C outdoors.")

  weak = open_tab("/")
  for label in ["Output when mild", "Output when cold"] { enter(weak, label, "1") }
  expect text_of(weak, ".finding").ends_with("It can't hold the house alone even in mild weather.")
}

test "tonight's low is the figure that was entered, even if it comes last" {
  tab = open_tab("/")
  enter(tab, "Three hours later", "-20")
  expect text_of(tab, ".finding").starts_with("At tonight's low of −20 °C")
}

test "a night whose weather never changes is still marked" {
  tab = open_paper_night()
  expect mark(tab) == ["398", "4"]
}

test "tonight's mark can always be seen, and covers the night's weather and little more" {
  set_time_limit(120s)
  tab = open_tab("/")
  for bedtime in [-40, -3, 15] {
    enter(tab, "At bedtime", "{bedtime}")
    for (wake_up, later) in [(-40, -40), (-3, -3), (15, 15), (-3, 15), (15, -40)] {
      enter(tab, "At wake-up", "{wake_up}")
      enter(tab, "Three hours later", "{later}")
      [x, span] = mark(tab).filter_map(text => text.to_float()) else panic("it's drawn")
      (from, to) = (x / 10.0 - 40.0, (x + span) / 10.0 - 40.0)
      (low, high) = (F64(min(bedtime, min(wake_up, later))), F64(max(bedtime, max(wake_up, later))))
      expect span >= 2.0 and low - 0.5 < from <= low and high <= to < high + 0.5
    }
  }
}

test "the chart follows the units" {
  tab = open_tab("/")
  tab.click("°F")
  expect read_curve(tab, "#curves", ".mode-pump", 400).is_near(34.12, 0.02)
  expect text_of(tab, ".degrees span") == "−40° | −20° | 0° | 20° | 40°"
  expect percent(tab, ".degrees span:nth-child(5)", "left").is_near(100.0 * 80.0 / 99.0, 0.01)
}
