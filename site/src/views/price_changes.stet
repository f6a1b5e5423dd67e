// The part of the form in which the price changes through the night.
import icons { Icon }
import ../rules/price_changes { is_taken }
import ../rules/scenario {
  PriceChange, first_price_change, last_price_change, most_price_changes, schedule_step,
}
import ../state
import ./number_field { NumberEntry }

live changes = state.scenario.price_changes

pub view PriceChanges() {
  // A change takes its row with it when it passes another. Its list of times remembers the keys
  // that have been typed so far, so the rest of them have to reach that same list.
  var row_keys = List.filled_by(most_price_changes, index => index)

  fn add() {
    before = copy @changes
    state.add_price_change()
    if @changes.find_where(change => not before.has(change)) is some(index) {
      Window.focus("change-time-{index}")
    }
  }

  fn move_change(index: Int, time: Int) {
    state.move_price_change(index, time)
    moved_to = @changes.find_where(change => change.time == time) else panic("a change is there")
    row_key = @row_keys.remove(index)
    @row_keys.insert(moved_to, row_key)

    // The list still has the focus, but may have left the screen.
    Window.focus("change-time-{moved_to}")
  }

  for index, change in @changes key @row_keys[index] {
    <Change index={index} change={change} on.move={move_change(index, value)}/>
  }
  <div class="add">
    <button
      id="add-change"
      class="small"
      disabled={@changes.size == most_price_changes}
      on.click={add()}
    >
      <Icon name={icons.plus}/>"Add a price change"
    </button>
    <small class="muted">
      if @changes.is_empty() {
        "If you pay by the time of day."
      } else {
        "Each holds until the next. There can be up to {most_price_changes}."
      }
    </small>
  </div>
}

view Change(index: Int, change: PriceChange, on.move: Int) {
  live time = state.units.clock(change.time)

  <div class="change">
    <div class="when">
      <label for="change-time-{index}">"Change {index + 1} at"</label>
      <select id="change-time-{index}" value={Int(change.time)} on.change={on.move(value)}>
        for option in first_price_change..=last_price_change by schedule_step {
          <option value={option} disabled={option != change.time and is_taken(@changes, option)}>
            {state.units.clock(option)}
          </option>
        }
      </select>
      <button
        class="ghost icon small"
        aria-label="Remove the change at {@time}"
        on.click={
          state.remove_price_change(index)
          Window.focus("add-change")
        }
      >
        <Icon name={icons.x}/>
      </button>
    </div>
    <NumberEntry
      key={change.time}
      name="change-{index}"
      label="Price from {@time}"
      field={:price}
      stored={change.price}
      on.store={state.reprice_change(index, value)}
    />
  </div>
}
