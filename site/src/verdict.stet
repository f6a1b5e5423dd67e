// Says in words how a plan turned out.
import ./rules/comparison { Comparison }
import ./rules/ledger { ledger_of }
import ./rules/outcome { Outcome }
import ./rules/plan { ends_as_it_began, full_cost, is_warm_at_wake_up, steady_plan }
import ./series { kilowatt_hours }
import ./units { Units, money, with_unit }

pub type Tone = saving | loss | neutral

pub data Verdict { tone: Tone, headline: Text, reason: Text, surprise: Text? = none }

pub fn verdict_on(outcome: Outcome, units: Units) -> Verdict {
  // Only a plan that's fairly compared, cheaper and warm in time is shown as a success.
  spec scenario = outcome.scenario
  spec plan = outcome.trial.plan
  claim if result.tone == :saving {
    is_warm_at_wake_up(scenario, plan)
      and ends_as_it_began(scenario, plan)
      and full_cost(scenario, plan) < full_cost(scenario, steady_plan(scenario))
  }

  // Every setback that changes the bill is shown as what it is.
  claim if outcome.comparison is some(pair) and not outcome.is_steady() {
    (result.tone == :saving) == (outcome.is_on_time and pair.extra_cents() < 0)
      and (result.tone == :loss) == (pair.extra_cents() > 0)
  } else {
    result.tone == :neutral
  }

  // It says so just when the bill goes one way and the electricity the other.
  claim (result.surprise is not none) == (outcome.comparison is some(pair) and is_surprising(pair))

  pair = outcome.comparison else return unfair(outcome, units)
  if outcome.is_steady() { return holding_steady(pair, units) }

  extra = pair.extra_cents()
  setting = units.temperature(pair.trial.plan.setting)
  (tone, headline) = if extra > 0 {
    (Tone.loss, "Turning down to {setting} costs {money(extra)} more")
  } else if extra == 0 {
    (Tone.neutral, "Turning down to {setting} costs the same")
  } else if outcome.is_on_time {
    (Tone.saving, "Turning down to {setting} saves {money(extra)}")
  } else {
    (Tone.neutral, "At {setting} you save {money(extra)}, but wake up cold")
  }

  reason = explain(pair, time_of(outcome, pair.trial.plan.start, units))
  Verdict { tone, headline, reason, surprise: surprise_in(pair) }
}

// Only a price that varies can send the bill one way and the electricity the other.
fn surprise_in(pair: Comparison) -> Text? {
  (used, steady, extra) = (pair.trial.electricity, pair.steady.electricity, pair.extra_cents())
  (amount, bill) = if used < steady and extra > 0 {
    ("less", "higher")
  } else if used > steady and extra < 0 {
    ("more", "lower")
  } else {
    return none
  }

  "It uses {amount} electricity, {one_against_another(used, steady)}, yet its bill is {bill}."
}

// These have as many decimals as it takes to tell them apart. Seven are enough for one joule.
fn one_against_another(joules: Int, other_joules: Int) -> Text {
  (first, second) = (kilowatt_hours(joules), kilowatt_hours(other_joules))
  var places = 1
  while places < 7 and first.to_fixed(places) == second.to_fixed(places) { places += 1 }
  "{with_unit(first.to_fixed(places), "kWh")} against {with_unit(second.to_fixed(places), "kWh")}"
}

spec fn is_surprising(pair: Comparison) -> Bool {
  (pair.trial.electricity - pair.steady.electricity) * (pair.trial_cents() - pair.steady_cents())
    < 0
}

fn holding_steady(pair: Comparison, units: Units) -> Verdict {
  (comfort, bill) = (units.temperature(pair.steady.scenario.comfort), money(pair.steady_cents()))
  dip = pair.steady.scenario.comfort - pair.steady.coolest()
  if dip > 0 {
    return Verdict {
      tone: :neutral,
      headline: "Left at {comfort}, the house still cools by {gap_text(dip, units)}",
      reason: "The heaters can't keep up for part of the night. This plan never turns down, and its "
        + "bill of {bill} is the one that the others are compared with.",
    }
  }

  Verdict {
    tone: :neutral,
    headline: "Staying at {comfort} all night costs {bill}",
    reason: "This plan never turns down. It's the bill that the others are compared with.",
  }
}

fn explain(pair: Comparison, start_time: Str) -> Text {
  ledger = ledger_of(pair)
  morning = ledger.morning_pump + ledger.morning_backup
  backup = if ledger.morning_backup > 0 {
    "The backup heater adds {money(ledger.morning_backup)} to the morning."
  } else {
    "The warm-up adds nothing for the backup heater."
  }

  "Up to {start_time} the plan spends {more_or_less(ledger.overnight)} holding steady. "
    + "From then on it spends {more_or_less(morning)} holding steady. {backup}"
}

fn more_or_less(cents: Int) -> Text {
  if cents == 0 { return "the same as" }
  "{money(cents)} {if cents > 0 { "more" } else { "less" }} than"
}

fn unfair(outcome: Outcome, units: Units) -> Verdict {
  end = outcome.scenario.end_minute()
  end_time = time_of(outcome, end, units)
  steady_gap = outcome.shortfall(outcome.steady, end)
  if steady_gap > 0 {
    return Verdict {
      tone: :neutral,
      headline: "The heaters can't hold {units.temperature(outcome.scenario.comfort)} on this night",
      reason: "Even without turning down, the house is {gap_text(steady_gap, units)} short at "
        + "{end_time}, so there's no fair bill to compare with. Try larger heaters or a tighter house.",
    }
  }

  Verdict {
    tone: :neutral,
    headline: "This plan ends on borrowed warmth",
    reason: "At {end_time} the house is still {gap_text(outcome.shortfall(outcome.trial, end), units)} "
      + "cooler than it began. That heat has yet to be bought back, so no saving is counted.",
  }
}

pub fn wake_up_report(outcome: Outcome, units: Units) -> Text {
  wake = outcome.scenario.wake_minute()
  (comfort, wake_time) =
    (units.temperature(outcome.scenario.comfort), time_of(outcome, wake, units))
  if outcome.is_on_time {
    return "The house is at {comfort} when you wake at {wake_time}."
  }

  gap = gap_text(outcome.shortfall(outcome.trial, wake), units)
  missed = "The house is {gap} short of {comfort} at {wake_time}"
  warm = outcome.warm_from() else return "{missed}."
  "{missed}, and isn't warm until {time_of(outcome, warm, units)}."
}

// A gap that would round to nothing is still a miss.
fn gap_text(ticks: Int, units: Units) -> Text {
  scale = units.scale(:degrees)
  if scale.rounded(ticks) == 0.0 {
    "less than {with_unit("0.1", scale.unit)}"
  } else {
    units.text(:degrees, ticks)
  }
}

fn time_of(outcome: Outcome, minute: Int, units: Units) -> Text {
  units.clock(outcome.scenario.bedtime + minute)
}
