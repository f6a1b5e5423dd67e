// The times at which a thermostat can be set to start warming up.
//
// Starts are counted from bedtime. That's on a quarter hour, so their quarters are the clock's.

pub table Spacing | minutes: Int {
  minute          | 1
  quarter_hour    | 15
}

pub fn Spacing.allows(self, start: Int) -> Bool {
  claim result == (self == :minute or start % 15 == 0)

  start % @minutes == 0
}

// Seven minutes past a quarter hour goes back, and eight goes forward.
pub fn Spacing.nearest(self, start: Size) -> Int {
  claim never panics
  claim terminates
  claim @allows(result) and (result - start).abs() <= 7
  claim if @allows(start) { result == start }

  (Int(start) + @minutes / 2) / @minutes * @minutes
}
