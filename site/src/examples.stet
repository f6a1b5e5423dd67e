// Ready-made nights, each of which makes one point.
import ./rules/scenario { PriceChange, Scenario, ticks_per_celsius }
import ./rules/spacing { Spacing }
import ./setup { Setup }
import ./units { Units }

pub table Example | title: Str           | lesson: Str {
  winter          | "Winter night"       | "Turn down too far, and the backup spends all that was saved."
  patient         | "Patient thermostat" | "The same house saves if the pump starts early and works alone."
  morning_peak    | "Morning peak"       | "The latest start warms up at the peak price. An earlier one saves."
  cold_snap       | "Cold snap"          | "The pump has nothing to spare, so the backup buys back every degree."
  cabin           | "Drafty cabin"       | "It stores so little warmth that a deep setback wins, backup and all."
  stone           | "Stone house"        | "It barely cools by morning, so there's nothing to gain, even with no backup."
}

fn celsius(degrees: Int) -> Int { degrees * ticks_per_celsius }

pub fn Example.scenario(self) -> Scenario {
  match self {
    :winter => Scenario {}
    :patient => Scenario { recovery: :pump_first }
    :morning_peak => Scenario {
      price: 120,
      price_changes: [
        PriceChange { time: 17 * 60, price: 350 },
        PriceChange { time: 21 * 60, price: 120 },
      ],
    }
    :cold_snap => Scenario {
      outdoor_at_bedtime: celsius(-10),
      outdoor_at_wake_up: celsius(-15),
      outdoor_later: celsius(-10),
      backup_output: 15_000,
    }
    :cabin => Scenario {
      heat_loss: 4000,
      heat_storage: 1000,
      backup_output: 5000,
      deepest_setback: celsius(10),
    }
    :stone => Scenario { heat_storage: 25_000, recovery: :pump_first }
  }
}

pub fn Example.setup(self, units: Units, spacing: Spacing) -> Setup {
  degrees = match self {
    :morning_peak => 19
    :cabin => 12
    else => 16
  }

  Setup { entered: @scenario(), units, spacing, setting: celsius(degrees) }
}

pub fn example_with(scenario: Scenario) -> Example? {
  Example.all.first_where(example => example.scenario() == scenario)
}
