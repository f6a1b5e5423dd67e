// The axis that the night's charts and strips share, from bedtime to the end.
import ../state

pub live end = state.scenario.end_minute()

// How far along it a minute is, as a percentage.
pub fn across(minute: Int) -> F64 { F64(minute) * 100.0 / F64(@end) }
