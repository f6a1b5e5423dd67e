// A run's numbers, a minute at a time, in the units that the charts show.
import ./rules/comparison { Comparison, cost_of_a_cent, joules_per_kwh }
import ./rules/night { Night }
import ./rules/plan { Plan }
import ./rules/run { Run }
import ./rules/scenario { Scenario }
import ./units { Units }

// The temperature as each minute begins, and at the end.
pub fn temperatures(run: Run, scenario: Scenario, units: Units) -> List<F64> {
  (scale, joules_per_tick) = (units.scale(:temperature), F64(scenario.joules_per_tick()))
  List.filled_by(run.minutes.size + 1, minute => {
    scale.shown(F64(run.room_at(minute).warmth) / joules_per_tick)
  })
}

pub fn thermostat_settings(night: Night, plan: Plan, units: Units) -> List<F64> {
  scale = units.scale(:temperature)
  List.filled_by(
    night.conditions.size,
    minute => scale.shown(F64(plan.setting_at(night.scenario, minute))),
  )
}

pub fn kilowatts(joules_in_a_minute: Int) -> F64 { F64(joules_in_a_minute) / 60_000.0 }

pub fn total_power(run: Run) -> List<F64> {
  run.minutes.map(minute => kilowatts(minute.electricity()))
}

pub fn pump_power(run: Run) -> List<F64> {
  run.minutes.map(minute => kilowatts(minute.pump_electricity))
}

pub fn kilowatt_hours(joules: Int) -> F64 { F64(joules) / F64(joules_per_kwh) }

// How many dollars the plan has spent beyond holding steady, as each minute begins and at the end.
pub fn running_extra_cost(pair: Comparison) -> List<F64> {
  List.filled_by(pair.trial.costs.size, minute => {
    F64(pair.trial.costs[minute] - pair.steady.costs[minute]) / F64(100 * cost_of_a_cent)
  })
}

pub fn lowest(values: [F64]) -> F64 { values.min() else panic("a series has values") }

pub fn highest(values: [F64]) -> F64 { values.max() else panic("a series has values") }
