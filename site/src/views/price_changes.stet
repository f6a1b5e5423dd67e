// The part of the form in which the price changes through the night.
import icons { Icon }
import ../rules/scenario { PriceChange, first_price_change, last_price_change, most_price_changes }
import ../state
import ./number_field { NumberEntry }
import ./time_list { TimeList }

live changes = state.scenario.price_changes
live taken_times = @changes.map(change => Int(change.time))

fn time_id(row: Int) -> HtmlName { "change-time-{row}" }

pub view PriceChanges() {
  // A row's number is its key and is in its ids. The nth change is shown in the nth of these rows.
  //
  // Only a move reorders them. A list of times remembers the keys that have been typed so far, so
  // it has to go with its change past another. Nothing else happens in the middle of such an entry,
  // and a row keeps nothing else once its time alters. So adding, removing, an example or Back can
  // leave any change in any row.
  var rows = List.filled_by(most_price_changes, row => row)

  fn add() {
    before = copy @taken_times
    state.add_price_change()
    added = @taken_times.find_where(time => not before.has(time)) else panic("one was added")
    Window.focus(time_id(@rows[added]))
  }

  fn move_change(index: Int, time: Int) {
    state.move_price_change(index, time)
    row = @rows.remove(index)
    @rows.insert(@taken_times.find(time) else panic("a change is there"), row)

    // The list still has the focus, but may have left the screen.
    Window.focus(time_id(row))
  }

  for index, change in @changes key @rows[index] {
    <Change row={@rows[index]} index={index} change={change} on.move={move_change(index, value)}/>
  }
  <div class="add">
    <button
      id="add-change"
      class="small"
      disabled={@changes.size == most_price_changes}
      on.click={add()}
    >
      <Icon name={icons.plus}/>"Add a price change"
    </button>
    <small class="muted">
      if @changes.is_empty() {
        "If you pay by the time of day."
      } else {
        "Each holds until the next. There can be up to {most_price_changes}."
      }
    </small>
  </div>
}

view Change(row: Int, index: Int, change: PriceChange, on.move: Int) {
  live time = state.units.clock(change.time)

  <div class="change">
    <div class="when">
      <label for={time_id(row)}>"Change {index + 1} at"</label>
      <TimeList
        id={time_id(row)}
        class="time"
        first={first_price_change}
        last={last_price_change}
        time={change.time}
        taken={@taken_times}
        on.choose={on.move(value)}
      />
      <button
        class="ghost icon small"
        aria-label="Remove the change at {@time}"
        on.click={
          state.remove_price_change(index)
          Window.focus("add-change")
        }
      >
        <Icon name={icons.x}/>
      </button>
    </div>
    // The box starts over with each new time, so that a complaint is never left under another.
    <NumberEntry
      key={change.time}
      name="change-{row}"
      label="Price from {@time}"
      field={:price}
      stored={change.price}
      on.store={state.reprice_change(index, value)}
    />
  </div>
}
