// The verdict on the plan that's shown, and the controls that change it.
import icons { Icon }
import ../state
import ../verdict { verdict_on, wake_up_report }
import ./slider { WholeSlider }

live verdict = verdict_on(state.outcome, state.units)

pub view Verdict() {
  <div class="verdict" class.roomy={state.does_price_vary} role="status">
    <h2 class="tone-{@verdict.tone.name}">{@verdict.headline}</h2>
    <p class="reason">
      if @verdict.surprise is some(surprise) { <strong class="surprise">{surprise}</strong> " " }
      {@verdict.reason}
    </p>
    <p class="wake-up" class.late={not state.outcome.is_on_time}>
      <Icon name={if state.outcome.is_on_time { icons.sunrise } else { icons.snowflake }}/>
      {wake_up_report(state.outcome, state.units)}
    </p>
  </div>
}

// On a narrow screen the form is far below the charts, so the verdict goes along with it.
pub view PinnedVerdict() {
  <div class="pinned stacked-only">
    <strong class="tone-{@verdict.tone.name}">{@verdict.headline}</strong>
    <button class="small" on.click={Window.scroll_to("results")}>
      <Icon name={icons.arrow_up}/>"Charts"
    </button>
  </div>
}

pub view PlanControls() {
  <div class="plan-controls">
    <SettingSlider/>
    <StartSlider/>
  </div>
}

view SettingSlider() {
  // The slider runs over positions in this list, so that it stops only at the thermostat's clicks.
  live coolest_first = state.settings.reversed()
  live position: Int = @coolest_first.find(state.plan.setting) else 0
  live shown = state.units.temperature(state.plan.setting)

  <div class="plan-control">
    <label for="setting">"Night setting"</label>
    <strong id="shown-setting">{@shown}</strong>
    <WholeSlider
      id="setting"
      class="slider"
      min="0"
      max={@coolest_first.size - 1}
      aria-valuetext={@shown}
      position={@position}
      on.slide={state.choose_setting(@coolest_first[value])}
    />
  </div>
}

view StartSlider() {
  live shown = state.clock(state.plan.start)

  <div class="plan-control">
    <label for="start">"Start warming up"</label>
    <strong id="shown-start">{@shown}</strong>
    <WholeSlider
      id="start"
      class="slider"
      min="0"
      max={state.night.wake_minute()}
      step={state.spacing.minutes}
      aria-valuetext={@shown}
      position={state.plan.start}
      on.slide={state.choose_start(value)}
    />
    <label class="automatic">
      <input
        type="checkbox"
        checked={state.setup.start_time is none}
        on.change={
          if checked {
            state.start_as_late_as_possible()
          } else {
            state.choose_start(state.plan.start)
          }
        }
      />
      "As late as possible"
    </label>
  </div>
}
