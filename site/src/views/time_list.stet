// A list of the quarter hours from `first` to `last`, which are in minutes since noon.
import ../rules/scenario { schedule_step }
import ../state

// A time that's `taken` is listed, but can't be chosen unless it's this list's own.
pub view TimeList(first: Int, last: Int, time: Int, taken: [Int] = [], on.choose: Int, ...select) {
  <select value={time} on.change={on.choose(value)} ...>
    for option in first..=last by schedule_step {
      <option value={option} disabled={option != time and taken.has(option)}>
        {state.units.clock(option)}
      </option>
    }
  </select>
}
