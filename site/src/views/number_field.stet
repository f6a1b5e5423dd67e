// One number of the scenario, with a box to type it in and a slider to try others.
import ../fields { Field }
import ../state
import ../units { Scale, number }

pub view NumberField(field: Field, hint: Str = "") {
  // The complaint about a refused entry lasts as long as the value that was kept in its place.
  var kept: Int? = none

  live stored = field.value_in(state.scenario)
  live scale = state.units.scale(field.measure)
  live shown = @scale.rounded(@stored)
  live is_refused = @kept == @stored

  fn enter(typed: F64) {
    @kept = if state.enter(field, typed) { none } else { @stored }
  }

  (least, most) = @scale.typed_limits(field.low, field.usual_high)

  <div class="field">
    <label for="field-{field.name}">{field.label}</label>
    <div class="input">
      <input
        id="field-{field.name}"
        key={state.units}
        autocomplete="off"
        aria-describedby="unit-{field.name} note-{field.name}"
        value={@shown}
        on.change={enter(value)}
      />
      <span id="unit-{field.name}">{@scale.unit}</span>
    </div>
    <input
      type="range"
      key={state.units}
      aria-label="{field.label} slider"
      aria-valuetext={state.units.text(field.measure, @stored)}
      min={(least / @scale.step).ceil() * @scale.step}
      max={most}
      step={@scale.step}
      value={@shown}
      on.input={enter(value)}
    />
    <small id="note-{field.name}">
      if @is_refused {
        <span class="danger" role="alert">{complaint(field, @scale, @shown)}</span>
      } else {
        {hint}
      }
    </small>
  </div>
}

fn complaint(field: Field, scale: Scale, kept: F64) -> Text {
  (least, most) = scale.typed_limits(field.low, field.high)
  "Enter {number(least)} to {number(most)} {scale.unit}. It's still {number(kept)}."
}
