test "temperatures read on both scales" {
  expect [1800, 1755, -3600, -4].map(ticks => Units.metric.temperature(ticks))
    == ["20\u{a0}°C", "19.5\u{a0}°C", "−40\u{a0}°C", "0\u{a0}°C"]
  expect [1800, 1755, -3600, 0].map(ticks => Units.us.temperature(ticks))
    == ["68\u{a0}°F", "67.1\u{a0}°F", "−40\u{a0}°F", "32\u{a0}°F"]
  expect Units.us.text(:degrees, 90) == "1.8\u{a0}°F"
}

test "US units agree with the handbook's factors" {
  expect Units.us.text(:heat_loss, 10_000) == "1896\u{a0}Btu/h·°F"
  expect Units.us.text(:heat_storage, 10_000) == "19\u{a0}kBtu/°F"
  expect Units.us.text(:pump_heat, 10_551) == "36\u{a0}kBtu/h"
  expect Units.us.text(:power, 10_000) == "10\u{a0}kW"
}

test "a number that's typed is shown again as it was typed" (
  units: Units,
  measure: Measure,
  digits: i16,
) {
  scale = units.scale(measure)
  typed = F64.from_decimal(digits, -scale.places)
  expect scale.stored(typed).map(stored => scale.rounded(stored)) == typed
}

test "the clock passes midnight" {
  times = [600, 720, 725, 1110, 1440]
  expect times.map(time => Units.metric.clock(time))
    == ["22:00", "00:00", "00:05", "06:30", "12:00"]
  expect times.map(time => Units.us.clock(time))
    == ["10:00\u{a0}pm", "12:00\u{a0}am", "12:05\u{a0}am", "6:30\u{a0}am", "12:00\u{a0}pm"]
}

expect [5, -130, 0, 123_456].map(signed_money) == ["+$0.05", "−$1.30", "$0.00", "+$1,234.56"]

expect [0, 48, 120, 138].map(duration)
  == ["0\u{a0}min", "48\u{a0}min", "2\u{a0}h", "2\u{a0}h 18\u{a0}min"]

expect [10, 120, 125, 2000].map(price_text) == ["$0.01", "$0.12", "$0.125", "$2.00"]
