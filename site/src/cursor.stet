// The minute of the night that's being looked at.
import ./state

const minutes_a_frame = 3

var chosen: Int? = none

live last = state.scenario.end_minute() - 1

// Until one is chosen it's the middle of the warm-up, where there's most to see.
pub live minute = min(@chosen else (state.plan.start + state.scenario.wake_minute()) / 2, @last)

pub fn move_to(wanted: Int) {
  play.stop()
  @chosen = wanted.clamp(0, @last)
}

// A pointer that's only passing over the chart doesn't interrupt the playing.
pub fn hover_at(share: F64) {
  if not play.running { move_to((share * F64(@last + 1)).floor().to_int_clamped()) }
}

// Plays on from the chosen minute, or from bedtime if there's none or the night is over.
pub action play() {
  skip if running

  if @chosen is none or @minute == @last { @chosen = 0 }
  while @minute < @last {
    await sleep(40ms)
    @chosen = @minute + minutes_a_frame
  }
}
