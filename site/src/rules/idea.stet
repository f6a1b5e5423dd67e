// What the page says under its recommendation, which is for one thermostat. The other may beat it.
import ./advice { Advice, Offer }
import ./steady { steady_ignores_recovery }

pub type Idea = other_thermostat(Offer) | no_lower_setting

// `other` is the other thermostat's advice.
pub fn better_idea(advice: Advice, other: Advice) -> Idea? {
  require other.scenario == advice.scenario.with_other_thermostat() and other.click == advice.click
  require other.spacing == advice.spacing
  claim never panics
  claim terminates

  // The other thermostat's plan is an Offer, so it's warm at wake-up. It beats the recommendation,
  // and saves at least a cent against holding steady with either thermostat.
  claim if result is some(:other_thermostat(offer)) {
    other.cheapest == offer
      and advice.cheapest is some(best)
      and offer.cents() < best.cents()
      and offer.row.cheapest.steady.cost() == best.row.cheapest.steady.cost()
      and offer.saved_cents() > best.saved_cents()
  }

  claim if advice.cheapest is some(best) and other.cheapest is some(offer) {
    if offer.cents() < best.cents() { result is some(:other_thermostat(_)) }
  }

  claim if result is some(:no_lower_setting) {
    every row in advice.rows { not row.saves_a_cent() }
  }

  proof steady_ignores_recovery(advice.scenario, other.scenario, advice.scenario.end_minute())
  best = try advice.cheapest
  if other.cheapest is some(offer) and offer.cents() < best.cents() {
    :other_thermostat(offer)
  } else if best.is_steady() {
    :no_lower_setting
  } else {
    none
  }
}
