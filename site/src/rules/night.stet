// What every plan meets in one night: each minute's weather, pump and price.
import ./conditions { Conditions, conditions_at }
import ./scenario { Price, Scenario, Temperature }
import ./thermostat { Minute, Room, heat_for_a_minute }

// These are worked out once, since the search tries thousands of plans.
pub type Night {
  pub readonly scenario: Scenario,
  pub readonly conditions: List<Conditions>,
  pub readonly prices: List<Price>,
}
  claim @conditions.size == @prices.size == @scenario.end_minute()
  claim every minute, price in @prices { price == @scenario.price_at(@scenario.bedtime + minute) }
  claim every minute, now in @conditions { now == conditions_at(@scenario, minute) }

pub fn Night.new(scenario: Scenario) -> Night {
  claim never panics
  claim terminates
  claim result.scenario == scenario

  conditions = List.filled_by(scenario.end_minute(), minute => conditions_at(scenario, minute))
  prices = List.filled_by(scenario.end_minute(), minute => scenario.price_in(minute))
  Night { scenario, conditions, prices }
}

pub fn Night.wake_minute(self) -> Int { @scenario.wake_minute() }

pub fn Night.live_through(self, minute: Int, room: Room, setting: Temperature) -> Minute {
  require 0 <= minute < @conditions.size

  heat_for_a_minute(@scenario, @conditions[minute], room, setting)
}
