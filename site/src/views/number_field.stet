// One number of the scenario, with a box to type it in and a slider to try others.
import router
import ../fields { Field }
import ../state
import ../units { Scale, number, read_number }

// What's in the box while it's being typed in, and the stored value from before the first key.
data Draft { text: Text, before: Int }

pub view NumberField(field: Field, hint: Str = "") {
  var draft: Draft? = none

  // The complaint about a refused entry lasts as long as the value that was kept in its place.
  var kept: Int? = none

  live stored = field.value_in(state.scenario)
  live scale = state.units.scale(field.measure)
  live shown = @scale.rounded(@stored)

  // Back and Forward replace the figures without taking the focus.
  task end_entry {
    restart on router.url

    if router.arrival == :back_forward { @draft = none }
  }

  // Each key takes effect at once. If the page waited for the focus to leave, it could shift under
  // the very click that took the focus.
  fn type_in(text: Str) {
    before = @draft?.before else @stored
    @draft = Draft { text, before }
    if read_number(text) is some(typed) and state.enter(field, typed) {
      @kept = none
    } else {
      // On the way to a refused 3000 came an accepted 300, which nobody meant.
      _ = state.store(field, before)
      @kept = before
    }
  }

  <div class="field">
    <label for="field-{field.name}">{field.label}</label>
    <div class="input">
      <input
        id="field-{field.name}"
        autocomplete="off"
        aria-describedby="unit-{field.name} note-{field.name}"
        value={@draft?.text else "{@shown}"}
        on.input={type_in(value)}
        on.keydown.enter={@draft = none}
        on.blur={@draft = none}
      />
      <span id="unit-{field.name}">{@scale.unit}</span>
    </div>
    <Slider
      field={field}
      scale={@scale}
      shown={@shown}
      on.slide={
        (@draft, @kept) = (none, none)
        _ = state.enter(field, value)
      }
    />
    <small id="note-{field.name}" aria-live="polite">
      if @kept == @stored {
        <span class="complaint danger">{complaint(field, @scale, @shown)}</span>
      } else {
        {hint}
      }
    </small>
  </div>
}

view Slider(field: Field, scale: Scale, shown: F64, on.slide: F64) {
  (least, most) = scale.typed_limits(field.low, field.usual_high)

  <input
    type="range"
    key={scale.unit}
    aria-label="{field.label} slider"
    aria-valuetext="{number(shown)} {scale.unit}"
    min={(least / scale.step).ceil() * scale.step}
    max={most}
    step={scale.step}
    value={shown}
    on.input={on.slide(value)}
  />
}

fn complaint(field: Field, scale: Scale, kept: F64) -> Text {
  (least, most) = scale.typed_limits(field.low, field.high)
  "Enter {number(least)} to {number(most)} {scale.unit}. It's still {number(kept)}."
}
