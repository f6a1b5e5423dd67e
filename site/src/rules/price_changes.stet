// Adds and moves price changes, so that they stay in time order. Removing one needs no rule.
import ./scenario { ChangeTime, PriceChange, PriceChanges, Scenario }
import ./scenario { last_price_change, most_price_changes, schedule_step }

fn is_taken(changes: [PriceChange], time: Int) -> Bool {
  changes.any(change => change.time == time)
}

// The new change repeats the price that's in force at its time, so no bill alters.
pub fn with_one_added(scenario: Scenario) -> PriceChanges {
  require scenario.price_changes.size < most_price_changes
  claim result.size == scenario.price_changes.size + 1
  claim every change in scenario.price_changes { result.has(change) }
  claim every time: Int {
    Scenario { ..scenario, price_changes: result }.price_at(time) == scenario.price_at(time)
  }

  // It goes an hour after the last one, so that it's listed at the end if there's room.
  changes = scenario.price_changes
  var time = min((changes.last()?.time else scenario.bedtime) + 60, last_price_change)
  while is_taken(changes, time) { time -= schedule_step }
  inserted(changes, PriceChange { time, price: scenario.price_at(time) })
}

// This is none if another change has that time.
pub fn with_one_moved(changes: PriceChanges, index: Int, time: ChangeTime) -> PriceChanges? {
  require 0 <= index < changes.size
  claim (result is none)
    == any other in 0..changes.size { other != index and changes[other].time == time }
  claim if result is some(moved) {
    is_permutation(moved, changes.without(index) + [PriceChange { ..changes[index], time }])
  }

  var others = changes
  moved = PriceChange { ..others.remove(index), time }
  if is_taken(others, time) { none } else { inserted(others, moved) }
}

fn inserted(changes: PriceChanges, added: PriceChange) -> PriceChanges {
  proved require changes.size < most_price_changes and not is_taken(changes, added.time)

  var longer: List<PriceChange> = changes
  longer.insert(changes.find_where(change => change.time > added.time) else changes.size, added)
  longer
}
