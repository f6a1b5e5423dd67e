import test_tabs { css, open_tab, wait }
import ./helpers { open_paper_night, text_of, turn_down_to }

with test_tabs

test "the figures are those of the chosen minute" {
  tab = open_paper_night()
  turn_down_to(tab, 18)

  // It opens halfway through the warm-up, at 80 - 62 exp(-24/1440) = 19.02 °C.
  expect text_of(tab, ".snapshot h3") == "06:06 Pump and backup"
  expect text_of(tab, ".snapshot dd") == "19 °C | 0 °C | 4.8 kW | 10 kW | 10 kW | 14 kW"
  expect tab.count(css(".snapshot .on")) == 2
  tab.type("Time of night", "120")
  expect text_of(tab, ".snapshot h3") == "00:00 Off"
  expect text_of(tab, ".snapshot dd") == "18.4 °C | 0 °C | 4.6 kW | 0 kW | 0 kW | 0 kW"
  expect tab.count(css(".snapshot .on")) == 0
  tab.type("Time of night", "400")
  expect text_of(tab, ".snapshot dd") == "18 °C | 0 °C | 4.5 kW | 4.5 kW | 0 kW | 1.8 kW"
  expect tab.count(css(".snapshot .pump.on")) == 1
}

test "the cursor follows the pointer across the chart" {
  tab = open_tab("/")
  box = tab.bounding_box(css("#power"))
  tab.point_at(css("#power"), box.width * 345.5 / 690.0, 20.0)
  expect text_of(tab, ".snapshot h3") == "03:45 Off"
  expect tab.attribute(css("#temperature .cursor"), "x1") == "345"
}

test "the night plays from bedtime, pauses, and plays on to the end" {
  tab = open_tab("/")
  tab.click("Play the night")
  wait(820ms)
  tab.click("Pause")
  wait(1s)
  expect text_of(tab, ".snapshot h3") == "23:00 Off"
  tab.click("Play the night")
  wait(10s)
  expect text_of(tab, ".snapshot h3") == "09:29 Heat pump"
  tab.click("Play the night")
  expect text_of(tab, ".snapshot h3") == "22:00 Off"
}

test "the slider stops the playing, and a shorter night pulls the cursor in" {
  tab = open_tab("/")
  tab.click("Play the night")
  tab.type("Time of night", "689")
  expect tab.is_visible("Play the night")
  tab.type("Wake-up time", "04:00")
  expect text_of(tab, ".snapshot h3") == "06:59 Heat pump"
}

test "in US units, heat is in Btu and electricity is still in kW" {
  tab = open_tab("/")
  turn_down_to(tab, 20)
  tab.type("Time of night", "102")
  tab.click("°F")

  // It's 4 °C by then, so 4 kW leak out, and the COP is 3.46.
  expect text_of(tab, ".snapshot dd")
    == "68 °F | 39.2 °F | 13.6 kBtu/h | 13.6 kBtu/h | 0 kBtu/h | 1.2 kW"
}
