import test_tabs { css }
import ./helpers { enter, open_paper_night, percent, read_curve, text_of, turn_down_to }

with test_tabs

test "the temperature falls, holds and climbs back" {
  tab = open_paper_night()
  turn_down_to(tab, 18)

  // It cools as 20 exp(-t/24), and from minute 462 warms as 80 - 62 exp(-t/24).
  for (minute, degrees) in [
    (0, 20.0), (120, 18.4), (400, 18.0), (486, 19.02), (510, 20.0), (690, 20.0),
  ] {
    expect read_curve(tab, "#temperature", ".indoor", minute).is_near(degrees, 0.01)
  }

  expect read_curve(tab, "#temperature", ".steady", 400).is_near(20.0, 0.01)
  expect read_curve(tab, "#temperature", ".thermostat", 461).is_near(18.0, 0.01)
  expect read_curve(tab, "#temperature", ".thermostat", 462).is_near(20.0, 0.01)
  expect percent(tab, ".flag.wake", "left").is_near(100.0 * 510.0 / 690.0, 0.01)
  tab.click("°F")
  expect read_curve(tab, "#temperature", ".indoor", 120).is_near(65.12, 0.02)
}

test "the power is electricity, with the backup stacked on the pump" {
  tab = open_paper_night()
  turn_down_to(tab, 18)
  for (minute, pump, total) in [
    (60, 0.0, 0.0), (400, 1.8, 1.8), (480, 4.0, 14.0), (600, 2.0, 2.0),
  ] {
    expect read_curve(tab, "#power", ".mode-pump", minute).is_near(pump, 0.01)
    expect read_curve(tab, "#power", ".mode-backup", minute).is_near(total, 0.01)
    expect read_curve(tab, "#power", ".steady", minute).is_near(2.0, 0.01)
  }
}

test "the backup is marked from when it joins, and only if it does" {
  tab = open_paper_night()
  turn_down_to(tab, 18)
  expect text_of(tab, ".joins") == "Backup joins at 05:42"
  expect percent(tab, ".joins", "left").is_near(100.0 * 462.0 / 690.0, 0.01)
  expect ["x", "width"].map(name => tab.attribute(css("#power .backup-on"), name) else "")
    == ["462", "47"]
  turn_down_to(tab, 19)
  expect tab.count(css(".joins, .backup-on")) == 0
}

test "the modes share out the eleven and a half hours" {
  tab = open_paper_night()
  turn_down_to(tab, 18)
  expect text_of(tab, ".mode-total")
    == "Off, 2 h 31 min | Heat pump, 8 h 12 min | Pump and backup, 47 min"
  expect percent(tab, ".modes .mode-pump_and_backup", "width").is_near(100.0 * 47.0 / 690.0, 0.01)
  expect percent(tab, ".modes .mode-off", "width").is_near(100.0 * 151.0 / 690.0, 0.01)
  expect percent(tab, ".modes .mode-pump_and_backup", "left").is_near(100.0 * 462.0 / 690.0, 0.01)
}

test "when the cold stops the pump, the backup carries on alone" {
  tab = open_paper_night()
  turn_down_to(tab, 20)

  // Outdoors falls by a degree an hour, so it's below -2 °C just after midnight.
  for label in ["At wake-up", "Three hours later"] { enter(tab, label, "-8.5") }
  enter(tab, "Shuts off below", "-2")
  expect text_of(tab, ".joins") == "Backup joins at 00:01"
  expect text_of(tab, ".mode-total") == "Heat pump, 2 h 1 min | Backup only, 9 h 29 min"
  expect tab.texts(css(".hour b"))[..4] == ["22:00", "23:00", "00:00", "01:00"]
  expect tab.texts(css(".hour span"))[..4] == ["0°", "−1°", "−2°", "−3°"]
}
