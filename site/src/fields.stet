// The numbers of a scenario as a list, so that the form and the link can treat them all alike.
import ./rules/scenario {
  BackupGap, Comfort, Cop, HeatLoss, HeatStorage, Outdoor, Output, Price, Scenario, Setback,
}
import ./units { Measure }

// The limits are in the rules' units. A slider stops at `usual_high`, but more can be typed.
pub table Field      | label: Str             | measure: Measure | low: Int | usual_high: Int | high: Int {
  heat_loss          | "Heat loss"            | :heat_loss       | 200      | 8000            | 20_000
  heat_storage       | "Stored warmth"        | :heat_storage    | 1000     | 30_000          | 100_000
  outdoor_at_bedtime | "At bedtime"           | :temperature     | -3600    | 1350            | 1350
  outdoor_at_wake_up | "At wake-up"           | :temperature     | -3600    | 1350            | 1350
  outdoor_later      | "Three hours later"    | :temperature     | -3600    | 1350            | 1350
  mild_output        | "Output when mild"     | :pump_heat       | 0        | 24_000          | 40_000
  mild_cop           | "Efficiency when mild" | :cop             | 10_000   | 60_000          | 70_000
  cold_output        | "Output when cold"     | :pump_heat       | 0        | 24_000          | 40_000
  cold_cop           | "Efficiency when cold" | :cop             | 10_000   | 60_000          | 70_000
  pump_cutoff        | "Shuts off below"      | :temperature     | -3600    | 1350            | 1350
  backup_output      | "Backup output"        | :power           | 0        | 24_000          | 40_000
  backup_gap         | "Joins when short by"  | :degrees         | 0        | 450             | 450
  comfort            | "Wake-up temperature"  | :temperature     | 1440     | 2340            | 2340
  deepest_setback    | "Turn down by at most" | :degrees         | 50       | 900             | 900
  price              | "Electricity price"    | :price           | 10       | 600             | 2000
}

pub fn Field.value_in(self, scenario: Scenario) -> Int {
  match self {
    :heat_loss => scenario.heat_loss
    :heat_storage => scenario.heat_storage
    :outdoor_at_bedtime => scenario.outdoor_at_bedtime
    :outdoor_at_wake_up => scenario.outdoor_at_wake_up
    :outdoor_later => scenario.outdoor_later
    :mild_output => scenario.mild_output
    :mild_cop => scenario.mild_cop
    :cold_output => scenario.cold_output
    :cold_cop => scenario.cold_cop
    :pump_cutoff => scenario.pump_cutoff
    :backup_output => scenario.backup_output
    :backup_gap => scenario.backup_gap
    :comfort => scenario.comfort
    :deepest_setback => scenario.deepest_setback
    :price => scenario.price
  }
}

// The scenario with this field changed, or none if the value is out of range.
pub fn Field.set_in(self, scenario: Scenario, value: Int) -> Scenario? {
  // The limits that the form quotes are the ones that the rules have.
  claim (result is not none) == (@low <= value <= @high)
  claim if result is some(changed) {
    every field: Field {
      field.value_in(changed) == if field == self { value } else { field.value_in(scenario) }
    }
  }

  var changed = scenario
  match self {
    :heat_loss => changed.heat_loss = try HeatLoss.of(value)
    :heat_storage => changed.heat_storage = try HeatStorage.of(value)
    :outdoor_at_bedtime => changed.outdoor_at_bedtime = try Outdoor.of(value)
    :outdoor_at_wake_up => changed.outdoor_at_wake_up = try Outdoor.of(value)
    :outdoor_later => changed.outdoor_later = try Outdoor.of(value)
    :mild_output => changed.mild_output = try Output.of(value)
    :mild_cop => changed.mild_cop = try Cop.of(value)
    :cold_output => changed.cold_output = try Output.of(value)
    :cold_cop => changed.cold_cop = try Cop.of(value)
    :pump_cutoff => changed.pump_cutoff = try Outdoor.of(value)
    :backup_output => changed.backup_output = try Output.of(value)
    :backup_gap => changed.backup_gap = try BackupGap.of(value)
    :comfort => changed.comfort = try Comfort.of(value)
    :deepest_setback => changed.deepest_setback = try Setback.of(value)
    :price => changed.price = try Price.of(value)
  }

  changed
}
