// Turns the rules' whole numbers into what people read and type.
import ./rules/scenario { cop_of_one, ticks_per_celsius, ticks_per_fahrenheit }

// In ticks, `click` is how far apart a thermostat's settings are, and `tenth` is 0.1 degrees.
pub table Units | label: Str | click: Int            | tenth: Int {
  metric        | "°C"       | ticks_per_celsius / 2 | ticks_per_celsius / 10
  us            | "°F"       | ticks_per_fahrenheit  | ticks_per_fahrenheit / 10
}

// A tenth is an odd number of ticks, so there's never a tie.
pub fn Units.to_nearest_tenth(self, ticks: Int) -> Int {
  (ticks + @tenth / 2).floor_div(@tenth) * @tenth
}

pub type Measure =
  | temperature
  | degrees
  | heat_loss
  | heat_storage
  | pump_heat
  | power
  | cop
  | price

// A number is shown as `stored / size + zero`, to `places` decimals. A slider moves it by `step`.
pub data Scale { unit: Text, size: F64, zero: F64 = 0.0, places: Int = 1, step: F64 }

const watt_hours_per_btu = 0.29307107
const btu_per_fahrenheit = watt_hours_per_btu * 1.8  // In watt-hours for each °C.

pub fn Units.scale(self, measure: Measure) -> Scale {
  celsius = Scale { unit: "°C", size: F64(ticks_per_celsius), step: 0.5 }
  fahrenheit = Scale { unit: "°F", size: F64(ticks_per_fahrenheit), step: 1.0 }
  match (measure, self) {
    (:temperature | :degrees, :metric) => celsius
    (:temperature, :us) => Scale { ..fahrenheit, zero: 32.0 }
    (:degrees, :us) => fahrenheit
    (:heat_loss, :metric) => Scale { unit: "W/°C", size: 10.0, places: 0, step: 10.0 }
    (:heat_loss, :us) => Scale {
      unit: "Btu/h·°F",
      size: 10.0 * btu_per_fahrenheit,
      places: 0,
      step: 10.0,
    }
    (:heat_storage, :metric) => Scale { unit: "kWh/°C", size: 1000.0, step: 0.5 }
    (:heat_storage, :us) => Scale { unit: "kBtu/°F", size: 1000.0 * btu_per_fahrenheit, step: 1.0 }
    (:pump_heat, :us) => Scale { unit: "kBtu/h", size: 1000.0 * watt_hours_per_btu, step: 1.0 }
    (:pump_heat, :metric) | (:power, _) => Scale { unit: "kW", size: 1000.0, step: 0.5 }
    (:cop, _) => Scale { unit: "COP", size: F64(cop_of_one), places: 2, step: 0.1 }
    (:price, _) => Scale { unit: "$/kWh", size: 1000.0, places: 3, step: 0.01 }
  }
}

pub fn Scale.shown(self, stored: F64) -> F64 { stored / @size + @zero }

pub fn Scale.rounded(self, stored: Int) -> F64 { @shown(F64(stored)).round_to(@places) + 0.0 }

// What's typed is rounded as it will be shown, so the page never works from digits that it hides.
pub fn Scale.stored(self, typed: F64) -> Int? {
  ((typed.round_to(@places) - @zero) * @size).round().to_int()
}

// The least and the most that can be typed, given the limits on what's stored.
pub fn Scale.typed_limits(self, low: Int, high: Int) -> (F64, F64) {
  shift = 10.0.powi(@places)
  (
    (@shown(F64(low)) * shift - 0.001).ceil() / shift,
    (@shown(F64(high)) * shift + 0.001).floor() / shift,
  )
}

// The space between them is one at which a line never ends.
pub fn with_unit(figure: Str, unit: Str) -> Text { "{figure}\u{a0}{unit}" }

// A stored amount with its unit, such as "19.5 °C".
pub fn Units.text(self, measure: Measure, stored: Int) -> Text {
  scale = @scale(measure)
  with_unit(number(scale.rounded(stored)), scale.unit)
}

pub fn Units.temperature(self, ticks: Int) -> Text { @text(:temperature, ticks) }

// A number without needless zeros, and with a real minus sign.
pub fn number(value: F64) -> Text {
  digits = value.abs().to_fixed(3).trim_end_chars("0").trim_end_chars(".")
  if value < 0.0 and digits != "0" { "−{digits}" } else { digits }
}

// Reads a number with either kind of minus sign, and a point or a comma before its decimals.
pub fn read_number(text: Str) -> F64? { text.trim().replace("−", "-").replace(",", ".").to_float() }

pub fn money(cents: Int) -> Text {
  "${(cents.abs() / 100).with_commas()}.{(cents.abs() % 100).zero_pad(2)}"
}

// A price for each kWh, with its tenth of a cent if it has one.
pub fn price_text(tenths: Int) -> Text {
  if tenths % 10 == 0 { money(tenths / 10) } else { "{money(tenths / 10)}{tenths % 10}" }
}

pub fn signed_money(cents: Int) -> Text {
  sign = if cents > 0 { "+" } else if cents < 0 { "−" } else { "" }
  "{sign}{money(cents)}"
}

// A time of day, from the minutes since noon. The US clock has twelve hours.
pub fn Units.clock(self, since_noon: Int) -> Text {
  (hour, minute) = ((since_noon / 60 + 12) % 24, (since_noon % 60).zero_pad(2))
  match self {
    :metric => "{hour.zero_pad(2)}:{minute}"
    :us => with_unit("{(hour + 11) % 12 + 1}:{minute}", if hour < 12 { "am" } else { "pm" })
  }
}

// A whole hour, as short as it can be.
pub fn Units.hour(self, since_noon: Int) -> Text {
  @clock(since_noon * 60).replace(":00\u{a0}", "\u{a0}")
}

pub fn duration(minutes: Int) -> Text {
  (hours, rest) = (with_unit("{minutes / 60}", "h"), with_unit("{minutes % 60}", "min"))
  if minutes < 60 { rest } else if minutes % 60 == 0 { hours } else { "{hours} {rest}" }
}
