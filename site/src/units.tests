test "temperatures read on both scales" {
  expect [1800, 1755, -3600, -4].map(ticks => Units.metric.temperature(ticks))
    == ["20 °C", "19.5 °C", "−40 °C", "0 °C"]
  expect [1800, 1755, -3600, 0].map(ticks => Units.us.temperature(ticks))
    == ["68 °F", "67.1 °F", "−40 °F", "32 °F"]
  expect Units.us.text(:degrees, 90) == "1.8 °F"
}

test "US units agree with the handbook's factors" {
  expect Units.us.text(:heat_loss, 10_000) == "1896 Btu/h·°F"
  expect Units.us.text(:heat_storage, 10_000) == "19 kBtu/°F"
  expect Units.us.text(:pump_heat, 10_551) == "36 kBtu/h"
  expect Units.us.text(:power, 10_000) == "10 kW"
}

test "a number that's typed is shown again as it was typed" (
  units: Units,
  measure: Measure,
  digits: i16,
) {
  scale = units.scale(measure)
  typed = F64.from_decimal(digits, -scale.places)
  expect scale.stored(typed).map(stored => scale.rounded(stored)) == typed
}

test "the clock passes midnight" {
  times = [600, 720, 725, 1110, 1440]
  expect times.map(time => Units.metric.clock(time))
    == ["22:00", "00:00", "00:05", "06:30", "12:00"]
  expect times.map(time => Units.us.clock(time))
    == ["10:00 pm", "12:00 am", "12:05 am", "6:30 am", "12:00 pm"]
}

expect [5, -130, 0, 123_456].map(signed_money) == ["+$0.05", "−$1.30", "$0.00", "+$1,234.56"]
expect [0, 48, 120, 138].map(duration) == ["0 min", "48 min", "2 h", "2 h 18 min"]
expect [10, 120, 125, 2000].map(price_text) == ["$0.01", "$0.12", "$0.125", "$2.00"]
