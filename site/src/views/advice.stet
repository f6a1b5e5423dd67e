// The recommended plan.
import icons { Icon }
import ../names { recovery_name }
import ../rules/advice { Offer, Row }
import ../rules/idea { Idea }
import ../state
import ../units { money }

pub view Recommendation() {
  <section class="panel advice" aria-labelledby="advice-title">
    <h2 id="advice-title"><Icon name={icons.piggy_bank}/>"Cheapest night setting"</h2>
    if state.advice.cheapest is some(best) {
      <Cheapest best={best}/>
      if not best.starts_latest() { <LatestStart row={best.row}/> }
      if state.idea is some(idea) { <BetterIdea idea={idea}/> }
    } else {
      <p class="muted none">
        "None is recommended. No plan here is both warm at wake-up and back where it began by the end."
      </p>
    }
  </section>
}

view Cheapest(best: Offer) {
  plan = best.plan()
  is_steady = best.is_steady()

  <div class="summary">
    <dl>
      <div>
        <dt>
          if is_steady { "Leave it at" } else { "Turn down to" }
        </dt>
        <dd>{state.units.temperature(plan.setting)}</dd>
      </div>
      if not is_steady {
        <div><dt>"Warm up from"</dt><dd>{state.clock(plan.start)}</dd></div>
        <div><dt>"To save"</dt><dd class="saving">{money(best.saved_cents())}</dd></div>
      }
    </dl>
    <button class="primary small" disabled={state.plan == plan} on.click={state.show(best)}>
      if state.plan == plan { "Shown" } else { "Show it" }
    </button>
  </div>
}

view LatestStart(row: Row) {
  <p class="latest">
    "The bill is {money(row.cheapest.trial_cents())}. With the latest start, "
    "{state.clock(row.latest.trial.plan.start)}, it would be {money(row.latest.trial_cents())}."
  </p>
}

view BetterIdea(idea: Idea) {
  <p class="muted idea">
    match idea {
      :other_thermostat(offer) => <OtherThermostat offer={offer}/>
      :no_lower_setting => match state.spacing {
        :minute => "No lower setting saves a cent, whenever it starts warming up."
        :quarter_hour => "No lower setting saves a cent, on whichever quarter hour it starts warming up."
      }
    }
  </p>
}

view OtherThermostat(offer: Offer) {
  "With “{recovery_name(offer.scenario().recovery)}”, "
  "{state.units.temperature(offer.plan().setting)} would save {money(offer.saved_cents())}"
  if not offer.starts_latest() { ", warming up from {state.clock(offer.plan().start)}" }
  ". "
  <button class="link" on.click={state.show(offer)}>"Try that"</button>
}
