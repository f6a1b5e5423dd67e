import ./rules/helpers { celsius, paper_night }
import ./rules/night { Night }
import ./rules/outcome { outcome_of }
import ./rules/plan { Plan }
import ./rules/run { Run }
import ./rules/scenario { Scenario }

type Weather = Int where -12 <= it <= 12
type Kilowatts = Int where 4 <= it <= 9
type Depth = Int where 0 <= it <= 4
type Hour = Int where 0 <= it <= 8

// Holding 20 °C takes from 2 to 8 kW in this weather, so the heaters often only just cope.
test "a headline says what the plan's minutes show" (
  evening: Weather,
  dawn: Weather,
  pump: Kilowatts,
  has_backup: Bool,
  depth: Depth,
  hour: Hour,
) {
  scenario = Scenario {
    ..paper_night,
    outdoor_at_bedtime: celsius(evening),
    outdoor_at_wake_up: celsius(dawn),
    outdoor_later: celsius(8),
    mild_output: pump * 1000,
    cold_output: pump * 1000,
    backup_output: if has_backup { 10_000 } else { 0 },
  }

  plan = Plan { setting: celsius(20 - depth), start: hour * 60 + hour / 8 * 30 }
  outcome = outcome_of(Night(scenario), plan)
  is_warm = outcome.trial.minutes.map(it => it.warmth_after == scenario.comfortable_warmth())
  (bill, steady_bill) = (cents_of(outcome.trial), cents_of(outcome.steady))
  (setting, amount) = ("{20 - depth}\u{a0}°C", money(bill - steady_bill))
  headline = verdict_on(outcome, :metric).headline

  if outcome.steady.warmth_at_end < scenario.comfortable_warmth() {
    expect headline == "The heaters can't hold 20\u{a0}°C on this night"
  } else if not is_warm[689] {
    expect headline == "This plan ends on borrowed warmth"
  } else if is_warm.all(it => it) {
    expect headline == "Staying at 20\u{a0}°C all night costs {money(bill)}"
  } else if depth == 0 or hour == 0 {
    expect headline.starts_with("Left at 20\u{a0}°C, the house still cools by ")
  } else if bill > steady_bill {
    expect headline == "Turning down to {setting} costs {amount} more"
  } else if bill == steady_bill {
    expect headline == "Turning down to {setting} costs the same"
  } else if is_warm[509] {
    expect headline == "Turning down to {setting} saves {amount}"
  } else {
    expect headline == "At {setting} you save {amount}, but wake up cold"
  }
}

// A cent buys 144 kJ at the paper night's price.
fn cents_of(run: Run) -> Int { (run.electricity + 72_000) / 144_000 }

test "two amounts of electricity never read alike" {
  expect one_against_another(54_200_000, 55_440_000) == "15.1\u{a0}kWh against 15.4\u{a0}kWh"
  expect one_against_another(55_400_000, 55_440_000) == "15.39\u{a0}kWh against 15.40\u{a0}kWh"
  expect one_against_another(3_600_001, 3_600_000)
    == "1.0000003\u{a0}kWh against 1.0000000\u{a0}kWh"
}
