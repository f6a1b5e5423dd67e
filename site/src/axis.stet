// The arithmetic of the charts. Positions are percentages, so a chart can stretch to any size.

pub data Axis { low: F64, high: F64, step: F64 }

// An axis that covers a range in about `steps` round steps, none smaller than `finest`.
pub fn axis_over(low: F64, high: F64, steps: Int, finest: F64) -> Axis {
  step = round_step(max((high - low) / F64(steps), finest))
  bottom = (low / step).floor() * step
  Axis { low: bottom, high: max((high / step).ceil() * step, bottom + step), step }
}

// The first of 1, 2, 5, 10, 20 and so on that's large enough, or of their tenths or hundredths.
fn round_step(least: F64) -> F64 {
  power = 10.0.pow(least.log10().floor())
  ([1.0, 2.0, 5.0].first_where(factor => factor * power >= least) else 10.0) * power
}

pub fn Axis.ticks(self) -> List<F64> {
  count = ((@high - @low) / @step).round().to_int() else panic("an axis is finite")
  List.filled_by(count + 1, index => @low + F64(index) * @step)
}

pub fn Axis.from_start(self, value: F64) -> F64 { (value - @low) / (@high - @low) * 100.0 }

pub fn Axis.from_top(self, value: F64) -> F64 { 100.0 - @from_start(value) }

// An SVG path through values that are one unit of x apart.
pub fn Axis.line(self, values: [F64]) -> Text {
  var path = ""
  for x, value in values {
    path.add("{if x == 0 { "M" } else { " L" }}{@point(x, value)}")
  }

  path
}

// An SVG path on which each value lasts for one unit of x.
pub fn Axis.steps(self, values: [F64]) -> Text {
  var path = ""
  for x, value in values {
    path.add("{if x == 0 { "M" } else { " L" }}{@point(x, value)} L{@point(x + 1, value)}")
  }

  path
}

// Closes a path that ends at x = `width` along the zero line, so that it can be filled.
pub fn Axis.area(self, path: Str, width: Int) -> Text {
  "{path} L{@point(width, 0.0)} L{@point(0, 0.0)} Z"
}

fn Axis.point(self, x: Int, value: F64) -> Text { "{x},{@from_top(value).to_fixed(2)}" }

expect axis_over(15.7, 20.2, 4, 0.5) == Axis { low: 14.0, high: 22.0, step: 2.0 }
expect axis_over(0.0, 13.2, 3, 0.1).ticks() == [0.0, 5.0, 10.0, 15.0]
expect axis_over(0.0, 0.0, 3, 1.0).ticks() == [0.0, 1.0]
expect axis_over(0.0, 4.0, 2, 1.0).steps([1.0, 4.0]) == "M0,75.00 L1,75.00 L1,0.00 L2,0.00"
