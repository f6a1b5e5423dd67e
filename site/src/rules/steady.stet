// Why holding steady is a fair plan to compare with. These are proofs, and none of it runs.
import ./conditions { Conditions, conditions_at }
import ./plan { Plan, cost_under, electricity_under, is_warm_at_wake_up, room_under, steady_plan }
import ./scenario { Scenario, Temperature }
import ./thermostat { Room, heat_for_a_minute }

// The page's plans only ever turn down.
pub spec fn is_setback(scenario: Scenario, plan: Plan) -> Bool {
  plan.setting <= scenario.comfort and 0 <= plan.start <= scenario.wake_minute()
}

// No setback is ever warmer than holding steady, which is never above the wake-up temperature.
pub proof fn steady_is_warmest(scenario: Scenario, plan: Plan, minute: Int) {
  require plan.setting <= scenario.comfort, 0 <= minute <= scenario.end_minute()

  spec steady = room_under(scenario, steady_plan(scenario), minute)
  claim room_under(scenario, plan, minute).warmth <= steady.warmth
  claim is_holding(scenario, steady)

  if minute > 0 {
    steady_is_warmest(scenario, plan, minute - 1)
    stays_warmest(
      scenario,
      conditions_at(scenario, minute - 1),
      room_under(scenario, steady_plan(scenario), minute - 1),
      room_under(scenario, plan, minute - 1),
      plan.setting_at(scenario, minute - 1),
    )
  }
}

// A room that's held steady is either just warm, or has any backup that there is running.
pub spec fn is_holding(scenario: Scenario, room: Room) -> Bool {
  room.warmth == scenario.comfortable_warmth()
    or (room.warmth < scenario.comfortable_warmth()
      and (room.is_backup_on or scenario.backup_output == 0))
}

proof fn stays_warmest(
  scenario: Scenario,
  now: Conditions,
  steady: Room,
  other: Room,
  setting: Temperature,
) {
  require is_holding(scenario, steady), other.warmth <= steady.warmth, setting <= scenario.comfort

  spec next = heat_for_a_minute(scenario, now, steady, scenario.comfort).room_after()
  claim is_holding(scenario, next)
  claim heat_for_a_minute(scenario, now, other, setting).warmth_after <= next.warmth
}

// A plan that's warm at wake-up goes on just as holding steady does.
pub proof fn rejoins_steady(scenario: Scenario, plan: Plan, minute: Int) {
  require is_setback(scenario, plan), is_warm_at_wake_up(scenario, plan)
  require scenario.wake_minute() < minute <= scenario.end_minute()
  claim room_under(scenario, plan, minute) == room_under(scenario, steady_plan(scenario), minute)

  if minute > scenario.wake_minute() + 1 {
    rejoins_steady(scenario, plan, minute - 1)
  } else {
    steady_is_warmest(scenario, plan, minute - 1)
  }
}

// The thermostat makes no difference to holding steady, so both have the same bill to beat.
pub proof fn steady_ignores_recovery(scenario: Scenario, other: Scenario, minute: Int) {
  require other == Scenario { ..scenario, recovery: other.recovery }
  require 0 <= minute <= scenario.end_minute()

  spec plan = steady_plan(scenario)
  claim room_under(other, plan, minute) == room_under(scenario, plan, minute)
  claim electricity_under(other, plan, minute) == electricity_under(scenario, plan, minute)
  claim cost_under(other, plan, minute) == cost_under(scenario, plan, minute)

  if minute > 0 {
    steady_ignores_recovery(scenario, other, minute - 1)
    steady_is_warmest(scenario, plan, minute - 1)
  }
}

// Warming up from bedtime on, or "turning down" to the wake-up temperature, is holding steady.
pub proof fn never_turning_down_is_steady(scenario: Scenario, plan: Plan, minute: Int) {
  require 0 <= minute <= scenario.end_minute()

  spec steady = steady_plan(scenario)
  claim if plan.start == 0 or plan.setting == scenario.comfort {
    room_under(scenario, plan, minute) == room_under(scenario, steady, minute)
      and electricity_under(scenario, plan, minute) == electricity_under(scenario, steady, minute)
      and cost_under(scenario, plan, minute) == cost_under(scenario, steady, minute)
  }

  if minute > 0 { never_turning_down_is_steady(scenario, plan, minute - 1) }
}
