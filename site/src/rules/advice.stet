// Finds the cheapest night setting, and the cheapest start.
import ./comparison { Comparison, compare, is_bill_for }
import ./night { Night }
import ./plan { Plan, ends_as_it_began, is_warm_at_wake_up, steady_plan }
import ./run { Run, steady_run }
import ./scenario { Scenario, Temperature }
import ./settings { Click, is_on_offer, night_settings }
import ./spacing { Spacing }
import ./starts { Starts, is_cheapest_start, is_no_worse, try_every_start }
import ./steady { is_setback, never_turning_down_is_steady, rejoins_steady, steady_is_warmest }
import ./warm_up { is_latest_start }

// The plan is warm at wake-up, and back where it began by the end.
pub spec fn works(scenario: Scenario, plan: Plan) -> Bool {
  is_warm_at_wake_up(scenario, plan) and ends_as_it_began(scenario, plan)
}

pub spec fn can_hold_steady(scenario: Scenario) -> Bool { works(scenario, steady_plan(scenario)) }

// A setback that's warm at wake-up works just when holding steady does. So where holding steady
// fails, no start and no setting can work.
pub proof fn works_only_if_steady_does(scenario: Scenario, plan: Plan) {
  require is_setback(scenario, plan)
  claim works(scenario, plan) == (is_warm_at_wake_up(scenario, plan) and can_hold_steady(scenario))

  steady_is_warmest(scenario, plan, scenario.wake_minute())
  if is_warm_at_wake_up(scenario, plan) { rejoins_steady(scenario, plan, scenario.end_minute()) }
}

// A plan is in the running if its setting is on offer, it can be set to start by wake-up, and it
// works.
pub spec fn is_candidate(scenario: Scenario, click: Click, spacing: Spacing, plan: Plan) -> Bool {
  is_on_offer(scenario, click, plan.setting)
    and 0 <= plan.start <= scenario.wake_minute()
    and spacing.allows(plan.start)
    and works(scenario, plan)
}

// How one setting does with its latest start, and with its cheapest. Both are warm at wake-up.
pub type Row {
  pub readonly spacing: Spacing,
  pub readonly latest: Comparison,
  pub readonly cheapest: Comparison,
}
  claim @cheapest.trial.scenario == @latest.trial.scenario
  claim @cheapest.trial.plan.setting == @latest.trial.plan.setting
  claim is_latest_start(@latest.trial.scenario, @spacing, @latest.trial.plan)
  claim is_cheapest_start(@cheapest.trial.scenario, @spacing, @cheapest.trial.plan)
  // Nobody is given a time that a quarter-hour thermostat can't be set to.
  claim if @spacing == :quarter_hour {
    (@latest.trial.scenario.bedtime + @latest.trial.plan.start) % 15 == 0
      and (@cheapest.trial.scenario.bedtime + @cheapest.trial.plan.start) % 15 == 0
  }
  claim @cheapest.trial.cost() <= @cheapest.steady.cost()
  claim if @cheapest.trial.plan.setting == @cheapest.trial.scenario.comfort {
    @cheapest.trial.plan == @cheapest.steady.plan
  }

pub fn Row.setting(self) -> Temperature { @latest.trial.plan.setting }

pub fn Row.saves_a_cent(self) -> Bool {
  claim result == (@cheapest.trial_cents() < @cheapest.steady_cents())

  @cheapest.extra_cents() < 0
}

// A row on the quarter hour has the minute-by-minute row's starts, each at its nearest quarter
// hour. The only exceptions are a start that would wake up cold, and a cheapest start that's
// beaten.
pub proof fn starts_go_to_the_nearest(exact: Row, rounded: Row) {
  spec scenario = exact.latest.trial.scenario

  require exact.spacing == :minute, rounded.spacing == :quarter_hour
  require rounded.latest.trial.scenario == scenario, rounded.setting() == exact.setting()

  spec latest = Plan {
    ..exact.latest.trial.plan,
    start: rounded.spacing.nearest(exact.latest.trial.plan.start),
  }

  claim if is_warm_at_wake_up(scenario, latest) { rounded.latest.trial.plan == latest }

  spec cheapest = Plan {
    ..exact.cheapest.trial.plan,
    start: rounded.spacing.nearest(exact.cheapest.trial.plan.start),
  }

  claim if is_warm_at_wake_up(scenario, cheapest) {
    rounded.cheapest.trial.plan == cheapest
      or not is_no_worse(scenario, cheapest, rounded.cheapest.trial.plan)
  }
}

fn row_from(night: Night, steady: Run, starts: Starts) -> Row {
  spec setting = starts.cooling.plan.setting
  proved require steady.scenario == night.scenario == starts.cooling.scenario
  proved require steady.plan == steady_plan(night.scenario) and can_hold_steady(night.scenario)
  proved require setting <= night.scenario.comfort
  claim result.latest.trial.scenario == night.scenario and result.setting() == setting
  claim result.spacing == starts.spacing

  // Starting at once is holding steady, so there's a start that's warm at wake-up.
  proof never_turning_down_is_steady(
    night.scenario,
    Plan { setting, start: 0 },
    night.wake_minute(),
  )
  proof never_turning_down_is_steady(
    night.scenario,
    Plan { setting, start: 0 },
    night.scenario.end_minute(),
  )
  (latest, cheapest) = (starts.latest(), starts.cheapest())
  proof works_only_if_steady_does(night.scenario, latest)
  proof works_only_if_steady_does(night.scenario, cheapest)

  // Without a setback every start ties, and so the last one wins.
  proof never_turning_down_is_steady(night.scenario, cheapest, night.scenario.end_minute())
  Row {
    spacing: starts.spacing,
    latest: compare(steady, Run(night, latest)) else panic("it ends as holding steady does"),
    cheapest: compare(steady, Run(night, cheapest)) else panic("it ends as holding steady does"),
  }
}

// A plan that the page may put forward, which is a row's cheapest. Nothing else can be recommended.
pub type Offer { pub readonly row: Row }
  // It's either to leave the thermostat alone, or a setback with a lower bill than that.
  claim @row.cheapest.trial.plan == @row.cheapest.steady.plan or @row.saves_a_cent()

// A plan that misses the wake-up temperature is never recommended. No check is needed where an
// Offer is made, since there's no way to make the Row in it from such a plan.
pub proof fn a_late_plan_is_never_recommended(offer: Offer) {
  spec trial = offer.row.cheapest.trial
  claim works(trial.scenario, trial.plan)

  // Row claims this of its cheapest start, which is chosen from those that are warm at wake-up.
  prove is_cheapest_start(trial.scenario, offer.row.spacing, trial.plan)

  // Comparison claims this of both of its plans.
  prove trial.warmth_at_end == trial.warmth_at_bedtime
}

pub fn Offer.scenario(self) -> read Scenario { @row.cheapest.trial.scenario }

pub fn Offer.plan(self) -> Plan { @row.cheapest.trial.plan }

pub fn Offer.cents(self) -> Int { @row.cheapest.trial_cents() }

pub fn Offer.is_steady(self) -> Bool { @plan() == @row.cheapest.steady.plan }

pub fn Offer.starts_latest(self) -> Bool {
  claim result == is_latest_start(@scenario(), @row.spacing, @plan())

  @plan() == @row.latest.trial.plan
}

// The page prints this without a sign.
pub fn Offer.saved_cents(self) -> Int {
  claim never panics
  claim result == @row.cheapest.steady_cents() - @cents()
  claim if @is_steady() { result == 0 } else { result > 0 }

  -@row.cheapest.extra_cents()
}

pub type Advice {
  pub readonly scenario: Scenario,
  pub readonly click: Click,
  pub readonly spacing: Spacing,
  pub readonly rows: List<Row>,
  pub readonly cheapest: Offer?,
}
  // Each row of the table is a setting on offer.
  claim every row in @rows { is_row(@scenario, @click, @spacing, row) }
  // Unless the heaters can't hold the house at all, every setting has one row, the warmest first.
  claim is_in_order(@rows)
  claim every setting: Temperature {
    if can_hold_steady(@scenario) and is_on_offer(@scenario, @click, setting) {
      any row in @rows { row.setting() == setting }
    }
  }
  claim (@cheapest is not none) == can_hold_steady(@scenario)
  claim @rows.is_empty() == (@cheapest is none)
  // The recommendation is the best of the rows, or to leave it if none of them saves a cent.
  claim if @cheapest is some(best) {
    @rows.has(best.row) and every row in @rows {
      if best.is_steady() {
        not row.saves_a_cent()
      } else {
        is_no_worse(@scenario, best.plan(), row.cheapest.trial.plan)
      }
    }
  }

pub spec fn is_row(scenario: Scenario, click: Click, spacing: Spacing, row: Row) -> Bool {
  row.latest.trial.scenario == scenario
    and row.spacing == spacing
    and is_on_offer(scenario, click, row.setting())
}

spec fn is_in_order(rows: [Row]) -> Bool {
  every later in 0..rows.size {
    every earlier in 0..later { rows[earlier].setting() > rows[later].setting() }
  }
}

pub fn advise(night: Night, click: Click, spacing: Spacing) -> Advice {
  claim never panics
  claim terminates
  claim result.scenario == night.scenario and result.click == click and result.spacing == spacing

  steady = steady_run(night)
  warm = night.scenario.comfortable_warmth()
  if steady.room_at(night.wake_minute()).warmth < warm or steady.warmth_at_end != warm {
    return Advice { scenario: night.scenario, click, spacing, rows: [], cheapest: none }
  }

  settings = night_settings(night.scenario, click)
  var rows = List<Row>(), previous: Starts? = none
  for at, setting in settings {
    invariant rows.size == at
    invariant every index, row in rows {
      row.setting() == settings[index] and is_row(night.scenario, click, spacing, row)
    }

    invariant if previous is some(starts) {
      starts.cooling.scenario == night.scenario and starts.spacing == spacing
    }

    starts = try_every_start(night, steady, spacing, setting, previous)
    rows.push(row_from(night, steady, starts))
    previous = starts
  }

  // The first row is holding steady, and the first of several that tie wins.
  best = rows.min_by(row => row.cheapest.trial.cost()) else panic("there's always a setting")
  cheapest = Offer { row: if best.saves_a_cent() { best } else { rows[0] } }
  Advice { scenario: night.scenario, click, spacing, rows, cheapest }
}

// If any plan is in the running, there's a recommendation, and that plan doesn't have a lower bill.
// Unless the advice is to leave it, the plan doesn't beat it before rounding or in a tie, either.
pub proof fn no_candidate_is_passed_over(advice: Advice, plan: Plan, cents: Int) {
  require is_candidate(advice.scenario, advice.click, advice.spacing, plan),
    is_bill_for(advice.scenario, plan, cents)
  claim advice.cheapest is some(best) and best.cents() <= cents
  claim advice.cheapest is some(best)
    and (best.is_steady() or is_no_worse(advice.scenario, best.plan(), plan))

  works_only_if_steady_does(advice.scenario, plan)
  if advice.rows.first_where(row => row.setting() == plan.setting) is some(row) {
    prove is_no_worse(advice.scenario, row.cheapest.trial.plan, plan)
  }
}
