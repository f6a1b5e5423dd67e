// Rounds a night's temperatures as their boxes show them, so that no answer contradicts the form.
import ./fields { Field }
import ./rules/scenario { Scenario }
import ./setup { Setup }
import ./units { Units }

pub fn as_shown(entered: Scenario, units: Units) -> Scenario {
  Scenario {
    ..entered,
    outdoor_at_bedtime: units.to_nearest_tenth(entered.outdoor_at_bedtime),
    outdoor_at_wake_up: units.to_nearest_tenth(entered.outdoor_at_wake_up),
    outdoor_later: units.to_nearest_tenth(entered.outdoor_later),
    pump_cutoff: units.to_nearest_tenth(entered.pump_cutoff),
    backup_gap: units.to_nearest_tenth(entered.backup_gap),
    comfort: units.to_nearest_tenth(entered.comfort),
    deepest_setback: units.to_nearest_tenth(entered.deepest_setback),
  }
}

// A temperature's box shows it to the nearest tenth of a degree. The other figures are as entered.
// The numbers are written out, so that a slip in units.stet can't change this check as well.
pub spec fn as_read(setup: Setup, field: Field) -> Int {
  value = field.value_in(setup.entered)
  if field.measure is not :temperature | :degrees { return value }
  if setup.units == :metric {
    // A degree is 90 ticks, so a tenth is 9. Up to 4 ticks over go down, and 5 or more go up.
    (value + 4).floor_div(9) * 9
  } else {
    // A degree is 50 ticks, so a tenth is 5. Up to 2 ticks over go down, and 3 or more go up.
    (value + 2).floor_div(5) * 5
  }
}

// The two are alike in every part of a Scenario that isn't a Field.
pub spec fn agree_outside_the_fields(one: Scenario, other: Scenario) -> Bool {
  one.recovery == other.recovery
    and one.bedtime == other.bedtime
    and one.wake_up == other.wake_up
    and one.price_changes == other.price_changes
}

// The scale in which a temperature was entered makes no difference to any answer.
pub proof fn forms_that_read_alike_are_one_night(one: Setup, other: Setup) {
  require every field: Field { as_read(one, field) == as_read(other, field) }
  require agree_outside_the_fields(one.entered, other.entered)
  claim one.scenario() == other.scenario()
}
