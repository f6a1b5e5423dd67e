import widgets/toasts
import ../examples { Example, example_with }
import ../state

live current = example_with(state.scenario)

// An example overwrites the form, so figures that someone entered can be brought back.
action load(example: Example) {
  overlap if running

  (before, had_own_figures) = (state.setup, @current is none)
  state.replace_setup(example.setup(state.units))
  if had_own_figures
      and await toasts.show_with_button("The example replaced your figures.", "Undo") {
    state.replace_setup(before)
  }
}

pub view ExamplePicker() {
  <div class="examples">
    <div class="choices" role="group" aria-label="Examples">
      for example in Example.all {
        <button class="small" aria-pressed={@current == example} on.click={load(example)}>
          {example.title}
        </button>
      }
      <button class="small primary stacked-only" on.click={Window.scroll_to("inputs")}>
        "Enter your own"
      </button>
    </div>
    <p class="muted lesson">{@current?.lesson else "These are your own figures."}</p>
  </div>
}
