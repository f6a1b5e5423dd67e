// The weather through the night, and what the heat pump can do in it.
import ./scenario { Cop, Outdoor, Output, Scenario }
import ./scenario { cold_rating_point, cop_of_one, mild_rating_point, morning_minutes }

pub data Conditions { outdoor: Outdoor, pump_output: Output, cop: Cop }

// The weather changes evenly from bedtime to wake-up, and again from there to the end.
pub fn outdoor_at(scenario: Scenario, minute: Int) -> Outdoor {
  require 0 <= minute <= scenario.end_minute()
  claim if minute == 0 { result == scenario.outdoor_at_bedtime }
  claim if minute == scenario.wake_minute() { result == scenario.outdoor_at_wake_up }
  claim if minute == scenario.end_minute() { result == scenario.outdoor_later }

  wake = scenario.wake_minute()
  if minute <= wake {
    along(scenario.outdoor_at_bedtime, scenario.outdoor_at_wake_up, minute, wake)
  } else {
    along(scenario.outdoor_at_wake_up, scenario.outdoor_later, minute - wake, morning_minutes)
  }
}

// The coldest and the mildest that it gets outdoors.
pub fn outdoor_range(scenario: Scenario) -> (Outdoor, Outdoor) {
  spec end = scenario.end_minute()
  claim every minute in 0..=end { result.0 <= outdoor_at(scenario, minute) <= result.1 }
  claim any minute in 0..=end { outdoor_at(scenario, minute) == result.0 }
  claim any minute in 0..=end { outdoor_at(scenario, minute) == result.1 }

  (first, second, third) =
    (scenario.outdoor_at_bedtime, scenario.outdoor_at_wake_up, scenario.outdoor_later)
  prove outdoor_at(scenario, 0) == first and outdoor_at(scenario, end) == third
  prove outdoor_at(scenario, scenario.wake_minute()) == second
  (min(first, min(second, third)), max(first, max(second, third)))
}

pub fn conditions_at(scenario: Scenario, minute: Int) -> Conditions {
  require 0 <= minute <= scenario.end_minute()

  conditions_in(scenario, outdoor_at(scenario, minute))
}

pub fn conditions_in(scenario: Scenario, outdoor: Outdoor) -> Conditions {
  claim result.outdoor == outdoor
  claim if outdoor < scenario.pump_cutoff { result.pump_output == 0 }

  // The pump meets both of its ratings, and is never better than the better of them.
  claim if outdoor >= scenario.pump_cutoff and outdoor == mild_rating_point {
    result.pump_output == scenario.mild_output and result.cop == scenario.mild_cop
  }

  claim if outdoor >= scenario.pump_cutoff and outdoor == cold_rating_point {
    result.pump_output == scenario.cold_output and result.cop == scenario.cold_cop
  }

  claim result.pump_output <= max(scenario.mild_output, scenario.cold_output)
  claim result.cop <= max(scenario.mild_cop, scenario.cold_cop)

  output = max(rating_in(outdoor, scenario.mild_output, scenario.cold_output), 0)
  Conditions {
    outdoor,
    pump_output: if outdoor < scenario.pump_cutoff { 0 } else { output },
    // At its worst, a heat pump is taken to be as good as a plain heater.
    cop: max(rating_in(outdoor, scenario.mild_cop, scenario.cold_cop), cop_of_one),
  }
}

// A rating follows the straight line through its two measured points. Beyond them it's never taken
// to be better than the nearer one.
fn rating_in(outdoor: Outdoor, mild: Int, cold: Int) -> Int {
  if outdoor >= mild_rating_point { return mild }
  on_line = along(cold, mild, outdoor - cold_rating_point, mild_rating_point - cold_rating_point)
  if outdoor < cold_rating_point { min(on_line, cold) } else { on_line }
}

fn along(from: Int, to: Int, part: Int, whole: Int) -> Int { from + (to - from) * part / whole }
