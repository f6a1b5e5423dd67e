// The recommended plan.
import icons { Icon }
import ../rules/advice { Offer }
import ../state
import ../units { money }
import ../verdict { recovery_name }

pub view Recommendation() {
  <section class="panel advice" aria-labelledby="advice-title">
    <h2 id="advice-title"><Icon name={icons.piggy_bank}/>"Cheapest night setting"</h2>
    if state.advice.cheapest is some(best) {
      <Cheapest best={best}/>
      <BetterIdea best={best}/>
    } else {
      <p class="muted none">
        "None is recommended. No plan here is both warm at wake-up and back where it began by the end."
      </p>
    }
  </section>
}

view Cheapest(best: Offer) {
  plan = best.plan()
  is_steady = best.is_steady()

  <div class="summary">
    <dl>
      <div>
        <dt>
          if is_steady { "Leave it at" } else { "Turn down to" }
        </dt>
        <dd>{state.units.temperature(plan.setting)}</dd>
      </div>
      if not is_steady {
        <div><dt>"Warm up from"</dt><dd>{state.clock(plan.start)}</dd></div>
        <div><dt>"To save"</dt><dd class="saving">{saving(best)}</dd></div>
      }
    </dl>
    <button
      class="primary small"
      disabled={state.plan == plan}
      on.click={state.show_latest_plan(plan.setting)}
    >
      if state.plan == plan { "Shown" } else { "Show it" }
    </button>
  </div>
}

fn saving(offer: Offer) -> Text {
  if offer.saved_cents() == 0 { "under 1¢" } else { money(offer.saved_cents()) }
}

// The recommendation is for this thermostat and the latest start. Either may be beaten.
view BetterIdea(best: Offer) {
  if state.outcome.is_on_time
      and state.outcome.comparison is some(own)
      and own.trial_cents() < best.pair.trial_cents() {
    <p class="muted idea">
      "Your own plan, with its earlier start, costs {money(best.pair.trial_cents() - own.trial_cents())} less than this."
    </p>
  } else if state.other_advice.cheapest is some(other)
      and other.pair.trial_cents() < best.pair.trial_cents() {
    plan = other.plan()
    <p class="muted idea">
      "With “{recovery_name(state.other_recovery)}”, {state.units.temperature(plan.setting)} "
      "would save {saving(other)}. "
      <button class="link" on.click={state.try_other_recovery(plan.setting)}>"Try that"</button>
    </p>
  } else if best.is_steady() {
    <p class="muted idea">"No lower setting costs less, if it's warmed up as late as possible."</p>
  }
}
