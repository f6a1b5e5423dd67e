// A setup as a line of text for the page's address. Links outlive versions of the page, so the
// order and the units of these parts mustn't change. The price changes come after the rest, and
// then a mark if starts are on the quarter hour, so that a link from before either still opens.
//
// A link begins with the size of the rest, so that one that has lost any of it can be told. An
// older link begins with its units, and has no such check.
import ./fields { Field }
import ./rules/scenario { Bedtime, Recovery, Scenario, Temperature, WakeUp }
import ./rules/scenario { ChangeTime, Price, PriceChange, PriceChanges }
import ./setup { Setup }
import ./units { Units }

const quarter_hour_mark = ".quarters"

pub fn write(setup: Setup) -> Text {
  parts = write_parts(setup)
  "{parts.size}.{parts}"
}

// A link with anything missing or out of range is turned down whole.
pub fn read(text: Str) -> Setup? {
  (first, some(parts)) = text.cut('.') else return none
  size = first.to_int() else return read_parts(text)
  if parts.size == size { read_parts(parts) } else { none }
}

fn write_parts(setup: Setup) -> Text {
  scenario = setup.entered
  start = if setup.start_time is some(time) { "{time}" } else { "latest" }
  numbers = Field.all.map(field => "{field.value_in(scenario)}").join(".")
  changes = scenario.price_changes.map(change => ".{change.time}.{change.price}").join("")
  mark = if setup.spacing == :quarter_hour { quarter_hour_mark } else { "" }
  "{setup.units.name}.{setup.setting}.{start}.{scenario.recovery.name}."
    + "{scenario.bedtime}.{scenario.wake_up}.{numbers}{changes}{mark}"
}

fn read_parts(text: Str) -> Setup? {
  unmarked = text.strip_suffix(quarter_hour_mark)
  parts = (unmarked else text).split('.').list()
  [units, setting, start, recovery, bedtime, wake_up, ..] = parts else return none
  numbers = parts[6..]
  if numbers.size < Field.all.size { return none }

  var scenario = Scenario {
    recovery: try Recovery.from_name(recovery),
    bedtime: try Bedtime.of(try bedtime.to_int()),
    wake_up: try WakeUp.of(try wake_up.to_int()),
    price_changes: try read_changes(numbers[Field.all.size..]),
  }

  for index, field in Field.all {
    scenario = try field.set_in(scenario, try numbers[index].to_int())
  }

  Setup {
    entered: scenario,
    units: try Units.from_name(units),
    spacing: if unmarked is none { :minute } else { :quarter_hour },
    setting: try Temperature.of(try setting.to_int()),
    start_time: if start == "latest" { none } else { try start.to_int() },
  }
}

fn read_changes(numbers: [Str]) -> PriceChanges? {
  var changes = List<PriceChange>()
  for pair in numbers.chunks(2) {
    [time, price] = pair else return none
    changes.push(PriceChange {
      time: try ChangeTime.of(try time.to_int()),
      price: try Price.of(try price.to_int()),
    })
  }

  PriceChanges.of(changes)
}

pub proof fn a_link_that_is_cut_short_is_turned_down(setup: Setup, kept: Str, lost: Str) {
  require write(setup) == kept + lost, lost.size > 0
  claim read(kept) is none

  // Either the cut is in the size and leaves no dot, or less follows the dot than the size says.
  parts = write_parts(setup)
  digits = signed_decimal(parts.size)
  if kept.size <= digits.size {
    prove kept == digits[..kept.size]
  } else {
    rest = parts.bytes[..kept.size - digits.size - 1]
    prove kept == digits + ['.'] + rest
  }
}
