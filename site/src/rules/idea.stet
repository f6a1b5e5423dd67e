// What the page says under its recommendation, which is for one thermostat and the latest start.
// Either may be beaten.
import ./advice { Advice, Offer, no_candidate_is_passed_over, works }
import ./comparison { less_never_costs_more }
import ./outcome { Outcome }
import ./settings { is_on_offer }
import ./steady { steady_ignores_recovery }
import ./warm_up { is_latest_start }

pub type Idea = own_plan(cents_less: Int) | other_thermostat(Offer) | no_lower_setting

// `own` is how the plan on the sliders turns out, and `other` is the other thermostat's advice.
pub fn better_idea(advice: Advice, own: Outcome, other: Advice) -> Idea? {
  require own.scenario == advice.scenario
  require other.scenario == advice.scenario.with_other_thermostat() and other.step == advice.step
  claim never panics
  claim terminates

  // Someone's own plan is praised just when it's warm at wake-up, ends level and has a lower bill.
  claim (result is some(:own_plan(_)))
    == (works(own.scenario, own.trial.plan) and own_margin(advice, own) > 0)
  claim if result is some(:own_plan(cents_less)) { cents_less == own_margin(advice, own) }

  // The other thermostat's plan is an Offer, so it's warm at wake-up. It beats the recommendation,
  // and saves at least a cent against holding steady with either thermostat.
  claim if result is some(:other_thermostat(offer)) {
    other.cheapest == offer
      and advice.cheapest is some(best)
      and offer.pair.trial_cents() < best.pair.trial_cents()
      and offer.pair.steady.cost() == best.pair.steady.cost()
      and offer.saved_cents() > best.saved_cents()
  }

  claim if advice.cheapest is some(best) and other.cheapest is some(offer) {
    if offer.pair.trial_cents() < best.pair.trial_cents() {
      result is some(:own_plan(_) | :other_thermostat(_))
    }
  }

  claim if result is some(:no_lower_setting) {
    every pair in advice.candidates { pair.trial.cost() >= pair.steady.cost() }
  }

  proof steady_ignores_recovery(advice.scenario, other.scenario, advice.scenario.end_minute())
  best = try advice.cheapest
  bill = best.pair.trial_cents()
  if own.is_on_time and own.comparison is some(pair) and pair.trial_cents() < bill {
    :own_plan(bill - pair.trial_cents())
  } else if other.cheapest is some(offer) and offer.pair.trial_cents() < bill {
    :other_thermostat(offer)
  } else if best.is_steady() {
    :no_lower_setting
  } else {
    none
  }
}

// How many cents less someone's own plan costs than the recommended one, if both have a fair bill.
spec fn own_margin(advice: Advice, own: Outcome) -> Int {
  best = advice.cheapest else return 0
  pair = own.comparison else return 0
  best.pair.trial_cents() - pair.trial_cents()
}

// The page says that such a plan "warms up sooner than it has to". At its latest start, it never
// wins.
pub proof fn only_an_earlier_start_wins(advice: Advice, own: Outcome) {
  require own.scenario == advice.scenario, is_latest_start(own.scenario, own.trial.plan)
  require is_on_offer(advice.scenario, advice.step, own.trial.plan.setting)
  claim own_margin(advice, own) <= 0

  if advice.cheapest is some(best) and own.comparison is some(pair) {
    no_candidate_is_passed_over(advice, own.trial.plan)
    prove best.pair.trial.scenario == pair.trial.scenario
    less_never_costs_more(best.pair, pair)
  }
}
