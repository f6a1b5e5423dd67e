import ./helpers {
  DrawnChanges, at, celsius, paper_night, patient_night, plain_cents, plain_prices, weak_night,
  with_changes, with_drawn_changes,
}
import ./scenario { PriceChange, Recovery }

fn best_plan(scenario: Scenario) -> Plan? { advise(Night(scenario), 45, :minute).cheapest?.plan() }

test "with a rushing thermostat, the cheapest setting is the lowest that doesn't call the backup" {
  // One degree takes 1440 ln(21/20) = 70.3 minutes.
  expect best_plan(paper_night) == Plan { setting: celsius(19), start: 510 - 71 }
}

test "of the settings that the house never cools to, the warmest is recommended" {
  // The cooling and warming curves meet at 20 × 40 / (20 + 20 exp(8.5 / 24)) = 16.495 °C.
  expect best_plan(patient_night)?.setting == celsius(16)
}

test "holding steady is recommended when every setback calls the backup" {
  expect best_plan(Scenario { ..paper_night, backup_gap: 0 }) == Plan { setting: 1800, start: 510 }
}

test "nothing is recommended when the heaters are too small" {
  expect best_plan(weak_night) is none
}

test "in any house, the recommended plan is warm at wake-up and costs no more than holding steady" (
  scenario: Scenario,
) {
  set_time_limit(120s)
  night = Night(scenario)
  for spacing in Spacing.all {
    best = advise(night, 180, spacing).cheapest?.row.cheapest else continue
    expect best.trial.room_at(night.wake_minute()).warmth == night.scenario.comfortable_warmth()
    expect best.extra_cents() <= 0
  }
}

test "a house that's cold at wake-up even when held steady gets no advice, though it ends level" {
  // Holding 20 °C takes 6.25 kW at wake-up, and 2.5 kW three hours later.
  dip = Scenario {
    ..paper_night,
    outdoor_at_wake_up: celsius(-5),
    outdoor_later: celsius(10),
    mild_output: 6000,
    cold_output: 6000,
    backup_output: 0,
  }

  steady = steady_run(Night(dip))
  expect steady.room_at(510).warmth < dip.comfortable_warmth()
  expect steady.warmth_at_end == dip.comfortable_warmth()
  advice = advise(Night(dip), 45, each(Spacing.all))
  expect advice.cheapest is none and advice.rows.is_empty()
}

// Follows every start of a setting through the whole night, and lists the cost of each that works.
fn plain_costs(night: Night, setting: Int) -> List<(Int, Plan)> {
  (prices, warm) = (plain_prices(night.scenario), night.scenario.comfortable_warmth())
  var found = List<(Int, Plan)>()
  for start in 0..=night.wake_minute() {
    run = Run(night, Plan { setting, start })
    if run.room_at(night.wake_minute()).warmth < warm or run.warmth_at_end != warm { continue }
    var cost = 0
    for index, minute in run.minutes { cost += minute.electricity() * prices[index] }
    found.push((cost, run.plan))
  }

  found
}

fn plain_winner(plans: [(Int, Plan)]) -> (Int, Plan)? {
  plans.min_by(((cost, plan)) => (cost, -plan.setting, -plan.start))
}

fn expect_plain_advice(scenario: Scenario, click: Click) {
  night = Night(scenario)
  by_setting = night_settings(scenario, click).map(setting => plain_costs(night, setting))
  expect_best_of(by_setting, advise(night, click, :minute))

  on_quarters = by_setting.map(
    plans => plans.filter(((_, plan)) => (scenario.bedtime + plan.start) % 60 is 0 | 15 | 30 | 45)
  )
  expect_best_of(on_quarters, advise(night, click, :quarter_hour))
}

fn expect_best_of(by_setting: [List<(Int, Plan)>], advice: Advice) {
  steady = Plan { setting: advice.scenario.comfort, start: advice.scenario.wake_minute() }
  (cost, winner) = plain_winner(by_setting.flat_map(plans => plans)) else {
    expect advice.cheapest is none and advice.rows.is_empty()
    return
  }

  steady_cents = plain_cents(by_setting[0][0].0)
  expect advice.cheapest?.plan() == if plain_cents(cost) == steady_cents { steady } else { winner }
  expect advice.cheapest?.saved_cents() == steady_cents - plain_cents(cost)
  expect advice.rows.size == by_setting.size
  for index, row in advice.rows {
    expect (row.latest.trial.cost(), row.latest.trial.plan) == by_setting[index].last()
    expect (row.cheapest.trial.cost(), row.cheapest.trial.plan) == plain_winner(by_setting[index])
    expect row.saves_a_cent() == (plain_cents(row.cheapest.trial.cost()) < steady_cents)
  }
}

type Kilowatts = Int where 0 <= it <= 12
type Weather = Int where -12 <= it <= 8
type KilowattHours = Int where 1 <= it <= 6

// The night is the shortest, since the plain search is slow. The heaters often only just cope.
test "the advice and every row are what trying every plan in full finds" (
  pump: Kilowatts,
  backup: Kilowatts,
  dawn: Weather,
  cutoff: Weather,
  storage: KilowattHours,
  recovery: Recovery,
  changes: DrawnChanges,
) {
  set_time_limit(120s)
  scenario = Scenario {
    heat_storage: storage * 1000,
    outdoor_at_wake_up: celsius(dawn),
    mild_output: 12_000,
    cold_output: pump * 1000,
    pump_cutoff: celsius(cutoff - 8),
    backup_output: backup * 1000,
    recovery,
    deepest_setback: celsius(4),
    bedtime: at(1),
    wake_up: at(4),
  }

  // The changes are squeezed into this night's six hours.
  squeezed = changes.map(change => PriceChange { ..change, time: at(1) + change.time % 360 })
  expect_plain_advice(with_drawn_changes(scenario, squeezed), 90)
}

test "so they are on whole nights, with a peak, a cheap dawn and a pump that stops" {
  set_time_limit(120s)
  scenario = each(
    with_changes(Scenario { price: 120 }, [(at(5), 350), (at(9), 120)]),
    with_changes(Scenario { price: 400 }, [(at(4), 50)]),
    Scenario { pump_cutoff: celsius(1) },
    Scenario { price: 10 },
  )
  expect_plain_advice(Scenario { ..scenario, recovery: each(Recovery.all) }, 90)
}
