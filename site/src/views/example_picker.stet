import widgets/toasts
import ../address
import ../examples { Example, example_with }
import ../setup { Setup }
import ../state

live current = example_with(state.scenario)

// An example overwrites the form, so someone who had entered figures is told how to get them back.
action load(example: Example) {
  overlap if running

  (before, had_own_figures) = (state.setup, @current is none)
  address.step_to(example.setup(state.units, state.spacing))
  notice = "The example replaced your figures. Your browser's Back button also brings them back."
  if had_own_figures and await toasts.show_with_button(notice, "Undo") {
    address.step_to(Setup { ..before, units: state.units, spacing: state.spacing })
  }
}

pub view ExamplePicker() {
  <div class="examples">
    <div class="choices" role="group" aria-label="Examples">
      for example in Example.all {
        <button class="small" aria-pressed={@current == example} on.click={load(example)}>
          {example.title}
        </button>
      }
      <button class="small primary stacked-only" on.click={Window.scroll_to("inputs")}>
        "Enter your own"
      </button>
    </div>
    <p class="muted lesson">{@current?.lesson else "These are your own figures."}</p>
  </div>
}
