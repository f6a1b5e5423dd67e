// Everything that someone has chosen on the page. sliders.stet makes a plan of it.
import ./fields { Field }
import ./rounding { agree_outside_the_fields, as_read, as_shown }
import ./rules/scenario { Scenario, Temperature, ticks_per_celsius }
import ./rules/spacing { Spacing }
import ./units { Units }

pub data Setup {
  // This is what the form edits and a link holds. A switch of units leaves it alone, so that
  // switching back restores it. Never store a temperature from `scenario()` here.
  entered: Scenario = Scenario {},
  units: Units = :metric,
  spacing: Spacing = :minute,
  // These two are kept as they were chosen, and are fitted to the rest only when they're used. So a
  // slider that's dragged away and back, or a box that's ticked and unticked, leaves the plan as it
  // was.
  setting: Temperature = 16 * ticks_per_celsius,
  // This is in minutes since noon, or none for as late as possible.
  start_time: Int? = none,
}

// The night that every answer is worked out from. It differs from `entered` only in its
// temperatures, which are just as their boxes show them.
pub fn Setup.scenario(self) -> Scenario {
  claim never panics
  claim terminates
  claim every field: Field { field.value_in(result) == as_read(self, field) }
  claim agree_outside_the_fields(result, @entered)

  as_shown(@entered, @units)
}
