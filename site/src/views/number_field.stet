// One number of the scenario, with a box to type it in and a slider to try others.
import router
import ../fields { Field }
import ../state
import ../units { Scale, number, read_number, with_unit }
import ./slider { Slider }

// What's in the box while it's being typed in, and the stored value from before the first key.
data Draft { text: Text, before: Int }

// The box holds the figure as it was entered, so that a refused entry puts back just that.
pub view NumberField(field: Field, hint: Str = "") {
  <NumberEntry
    name={field.name}
    label={field.label}
    field={field}
    stored={field.value_in(state.setup.entered)}
    hint={hint}
    on.store={state.store(field, value)}
  />
}

// A number that has the units and the limits of `field`. Only one that's in range is stored.
pub view NumberEntry(
  name: Str,
  label: Str,
  field: Field,
  stored: Int,
  hint: Str = "",
  on.store: Int,
) {
  var draft: Draft? = none

  // The complaint about a refused entry lasts as long as the value that was kept in its place.
  var kept: Int? = none

  live scale = state.units.scale(field.measure)
  live shown = @scale.rounded(stored)

  // Back and Forward replace the figures without taking the focus.
  task end_entry {
    restart on router.url

    if router.arrival == :back_forward { @draft = none }
  }

  fn enter(typed: F64) -> Bool {
    wanted = @scale.stored(typed) else return false
    is_in_range = field.low <= wanted <= field.high
    if is_in_range { on.store(wanted) }
    is_in_range
  }

  // Each key takes effect at once. If the page waited for the focus to leave, it could shift under
  // the very click that took the focus.
  fn type_in(text: Str) {
    before = @draft?.before else stored
    @draft = Draft { text, before }
    if read_number(text) is some(typed) and enter(typed) {
      @kept = none
    } else {
      // On the way to a refused 3000 came an accepted 300, which nobody meant.
      on.store(before)
      @kept = before
    }
  }

  <div class="field">
    <label for="field-{name}">{label}</label>
    <div class="input">
      <input
        id="field-{name}"
        autocomplete="off"
        aria-describedby="unit-{name} note-{name}"
        value={@draft?.text else "{@shown}"}
        on.input={type_in(value)}
        on.keydown.enter={@draft = none}
        on.blur={@draft = none}
      />
      <span id="unit-{name}">{@scale.unit}</span>
    </div>
    <FieldSlider
      label={label}
      field={field}
      scale={@scale}
      shown={@shown}
      on.slide={
        (@draft, @kept) = (none, none)
        _ = enter(value)
      }
    />
    <small id="note-{name}" aria-live="polite">
      if @kept == stored {
        <span class="complaint danger">{complaint(field, @scale, @shown)}</span>
      } else {
        {hint}
      }
    </small>
  </div>
}

view FieldSlider(label: Str, field: Field, scale: Scale, shown: F64, on.slide: F64) {
  (least, most) = scale.typed_limits(field.low, field.usual_high)

  <Slider
    class="slider"
    key={scale.unit}
    aria-label="{label} slider"
    aria-valuetext="{number(shown)} {scale.unit}"
    min={(least / scale.step).ceil() * scale.step}
    max={most}
    step={scale.step}
    position={shown}
    on.slide={on.slide(value)}
  />
}

fn complaint(field: Field, scale: Scale, kept: F64) -> Text {
  (least, most) = scale.typed_limits(field.low, field.high)
  "Enter {number(least)} to {with_unit(number(most), scale.unit)}. It's still {number(kept)}."
}
