// Finds the latest time to start warming up, for the plan on the sliders.
//
// The table gets its latest starts from `Starts.latest` in starts.stet instead. That search prices
// each start by the steady night, so it only runs if the heaters can hold the house. This one needs
// no bill, and so the sliders still have a latest start when the table is empty. Both are proved to
// meet `is_latest_start`, so they never disagree.
import ./night { Night }
import ./plan { Plan, cost_under, is_warm_at_wake_up, room_under }
import ./run { Run }
import ./scenario { Scenario, Temperature }
import ./spacing { Spacing }
import ./thermostat { Room }

// Every start is tried, from the last. A later one can succeed where an earlier one fails, since a
// colder room may call the backup, so halving the range could miss the answer.
pub fn latest_start(night: Night, spacing: Spacing, setting: Temperature) -> Int? {
  claim if result is some(start) {
    is_latest_start(night.scenario, spacing, Plan { setting, start })
  }

  claim if result is none { is_late_from(night.scenario, spacing, setting, 0) }

  // All these plans are alike until they start warming up, so that part is only worked out once.
  wake = night.wake_minute()
  cooling = Run(night, Plan { setting, start: wake })
  for start in reverse 0..wake + 1 {
    // Each start that has been tried was too late.
    invariant is_late_from(night.scenario, spacing, setting, start)

    if not spacing.allows(start) { continue }
    proof alike_until_start(night.scenario, setting, start, start)
    room = warm_up(night, Plan { setting, start }, cooling.room_at(start))
    if room.warmth >= night.scenario.comfortable_warmth() { return start }
  }

  none
}

pub spec fn is_latest_start(scenario: Scenario, spacing: Spacing, plan: Plan) -> Bool {
  0 <= plan.start <= scenario.wake_minute()
    and spacing.allows(plan.start)
    and is_warm_at_wake_up(scenario, plan)
    and is_late_from(scenario, spacing, plan.setting, plan.start + 1)
}

// Each start that can be set, from this minute on, misses the wake-up temperature.
pub spec fn is_late_from(
  scenario: Scenario,
  spacing: Spacing,
  setting: Temperature,
  first: Int,
) -> Bool {
  every start in first..=scenario.wake_minute() {
    if spacing.allows(start) { not is_warm_at_wake_up(scenario, Plan { setting, start }) }
  }
}

fn warm_up(night: Night, plan: Plan, room_at_start: Room) -> Room {
  proved require 0 <= plan.start <= night.wake_minute()
  proved require room_at_start == room_under(night.scenario, plan, plan.start)
  claim result == room_under(night.scenario, plan, night.wake_minute())

  var room = room_at_start
  for minute in plan.start..night.wake_minute() {
    invariant room == room_under(night.scenario, plan, minute)

    room = night.live_through(minute, room, night.scenario.comfort).room_after()
  }

  room
}

pub proof fn alike_until_start(scenario: Scenario, setting: Temperature, start: Int, minute: Int) {
  require 0 <= minute <= start <= scenario.wake_minute()
  claim room_under(scenario, Plan { setting, start }, minute)
    == room_under(scenario, Plan { setting, start: scenario.wake_minute() }, minute)
  claim cost_under(scenario, Plan { setting, start }, minute)
    == cost_under(scenario, Plan { setting, start: scenario.wake_minute() }, minute)

  if minute > 0 { alike_until_start(scenario, setting, start, minute - 1) }
}
