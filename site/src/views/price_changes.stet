// The part of the form in which the price changes through the night.
import icons { Icon }
import ../rules/price_changes { is_taken }
import ../rules/scenario {
  PriceChange, first_price_change, last_price_change, most_price_changes, schedule_step,
}
import ../state
import ./number_field { NumberEntry }

live changes = state.scenario.price_changes

pub view PriceChanges() {
  fn add() {
    before = copy @changes
    state.add_price_change()
    focus_time_of(@changes.find_where(change => not before.has(change)))
  }

  // The rows are keyed by position, so that choosing a time doesn't remove the field that's in use.
  for index, change in @changes key index { <Change index={index} change={change}/> }
  <div class="add">
    <button
      id="add-change"
      class="small"
      disabled={@changes.size == most_price_changes}
      on.click={add()}
    >
      <Icon name={icons.plus}/>"Add a price change"
    </button>
    <small class="muted">
      if @changes.is_empty() {
        "If you pay by the time of day."
      } else {
        "Each holds until the next. There can be up to {most_price_changes}."
      }
    </small>
  </div>
}

fn focus_time_of(found: Int?) {
  if found is some(index) { Window.focus("change-time-{index}") }
}

view Change(index: Int, change: PriceChange) {
  live time = state.units.clock(change.time)

  // A change may pass another in the list, and the focus goes with it.
  fn move_to(chosen: Int) {
    state.move_price_change(index, chosen)
    focus_time_of(@changes.find_where(moved => moved.time == chosen))
  }

  <div class="change">
    <div class="when">
      <label for="change-time-{index}">"Change {index + 1} at"</label>
      <select id="change-time-{index}" value={Int(change.time)} on.change={move_to(value)}>
        for option in first_price_change..=last_price_change by schedule_step {
          <option value={option} disabled={option != change.time and is_taken(@changes, option)}>
            {state.units.clock(option)}
          </option>
        }
      </select>
      <button
        class="ghost icon small"
        aria-label="Remove the change at {@time}"
        on.click={
          state.remove_price_change(index)
          Window.focus("add-change")
        }
      >
        <Icon name={icons.x}/>
      </button>
    </div>
    <NumberEntry
      key={change.time}
      name="change-{index}"
      label="Price from {@time}"
      field={:price}
      stored={change.price}
      on.store={state.reprice_change(index, value)}
    />
  </div>
}
