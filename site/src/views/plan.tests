import test_tabs { css, open_tab }
import ./helpers {
  add_change, advice_in, enter, headline, labeled_advice_in, listed_settings, open_example,
  open_paper_night, shown_plan, text_of, turn_down_to,
}

with test_tabs

test "the page opens on a setback that costs more than it saves" {
  tab = open_tab("/")
  expect headline(tab) == "Turning down to 16 °C costs $2.39 more"
  expect text_of(tab, ".reason")
    == "Up to 04:58 the plan spends $2.05 less than holding steady. "
      + "From then on it spends $4.44 more than holding steady. "
      + "The backup heater adds $3.81 to the morning."
  expect text_of(tab, ".wake-up") == "The house is at 20 °C when you wake at 06:30."
}

test "the start follows the setting, and a small setback saves" {
  tab = open_tab("/")
  turn_down_to(tab, 19)
  expect shown_plan(tab) == "19 °C | 05:21"
  expect headline(tab) == "Turning down to 19 °C saves $0.09"
  expect tab.count(css("h2.tone-saving")) == 1
  turn_down_to(tab, 20)
  expect headline(tab) == "Staying at 20 °C all night costs $3.85"
}

test "one minute after the latest start is too late" {
  tab = open_tab("/")
  tab.type("Start warming up", "419")
  expect not tab.is_checked("As late as possible")
  expect text_of(tab, ".late")
    == "The house is less than 0.1 °C short of 20 °C at 06:30, and isn't warm until 06:31."
  tab.click("As late as possible")
  expect shown_plan(tab) == "16 °C | 04:58"
}

test "a saving that leaves you cold says so, and isn't colored as a success" {
  tab = open_tab("/")
  turn_down_to(tab, 19)
  tab.type("Start warming up", "510")
  expect headline(tab) == "At 19 °C you save $0.11, but wake up cold"
  expect tab.count(css("h2.tone-saving")) == 0
  expect text_of(tab, ".late")
    == "The house is 1 °C short of 20 °C at 06:30, and isn't warm until 07:37."
}

test "a start that's been pinned stays put when the setting changes" {
  tab = open_tab("/")
  tab.click("As late as possible")
  turn_down_to(tab, 19)
  expect shown_plan(tab) == "19 °C | 04:58"
}

test "Fahrenheit offers whole degrees, and switching back loses nothing" {
  tab = open_tab("/")
  tab.click("°F")
  expect shown_plan(tab) == "61 °F | 5:00 am"
  tab.click("°C")
  expect shown_plan(tab) == "16 °C | 04:58"
}

test "a saving too small to change the bill isn't called one" {
  // Holding steady takes 23 kWh and this plan 22.6, which are both 23 cents at this price.
  tab = open_paper_night()
  enter(tab, "Electricity price", "0.01")
  enter(tab, "Turn down by at most", "0.6")
  expect headline(tab) == "Turning down to 19.5 °C costs the same"
  expect labeled_advice_in(tab) == "Leave it at | 20 °C"
}

test "a house that cools although it's never turned down isn't said to stay warm" {
  // Holding 20 °C takes 7.5 kW at bedtime, 2.5 kW from wake-up on, and $5.00 in all. The pump gives
  // 6 kW, so it's about 0.75 kW short for 2.5 hours. That's 0.3 °C, which saves 2 cents of leaks.
  tab = open_paper_night()
  for label in ["Output when mild", "Output when cold"] { enter(tab, label, "6") }
  for label in ["At wake-up", "Three hours later"] { enter(tab, label, "10") }
  enter(tab, "At bedtime", "-10")
  enter(tab, "Backup output", "0")
  turn_down_to(tab, 20)
  expect headline(tab) == "Left at 20 °C, the house still cools by 0.3 °C"
  expect text_of(tab, ".reason")
    == "The heaters can't keep up for part of the night. This plan never turns down, and its bill "
      + "of $4.98 is the one that the others are compared with."
}

test "the verdict says when less electricity costs more" {
  tab = open_example("Morning peak")
  expect text_of(tab, ".surprise")
    == "It uses less electricity, 15.1 kWh against 15.4 kWh, yet its bill is higher."

  // The first of these uses less and saves, and the second uses more and loses.
  for button in ["Show it", "16\u{a0}°C"] {
    tab.click(button)
    expect tab.count(css(".surprise")) == 0
  }
}

test "the verdict says when more electricity costs less, and it's still a saving" {
  tab = open_tab("/")
  enter(tab, "Electricity price", "0.4")
  add_change(tab, "04:00", "0.05")
  tab.click("Show it")
  expect headline(tab) == "Turning down to 16 °C saves $2.14"
    and tab.count(css("h2.tone-saving")) == 1
  expect text_of(tab, ".surprise")
    == "It uses more electricity, 24.4 kWh against 15.4 kWh, yet its bill is lower."
}

test "the plan has a latest start even when the table has no rows" {
  // The heaters cope until wake-up, and fall behind after it.
  tab = open_tab("/")
  enter(tab, "Three hours later", "-30")
  enter(tab, "Backup output", "5")
  expect headline(tab) == "The heaters can't hold 20 °C on this night"
  expect listed_settings(tab) == "" and advice_in(tab) == ""
  expect text_of(tab, ".advice .none").starts_with("None is recommended.")
  expect shown_plan(tab) == "16 °C | 04:19"
  expect text_of(tab, ".wake-up") == "The house is at 20 °C when you wake at 06:30."
}
