// A slider that a swipe can scroll past. Every slider on the page is one of these.
//
// A browser moves the thumb as soon as a finger lands, and only later finds that it's a swipe. So
// what a finger chooses is held back until it lifts or goes sideways.

// A browser has decided whether to scroll by the time that a finger has gone this many pixels.
const least_drag = 16.0

// It's free if there's no finger, or one that's dragging. The browser can go on moving the thumb
// once it's scrolling, until the touch ends.
type Finger = free | undecided(x: F64, y: F64) | scrolling

pub view Slider(position: F64, on.slide: F64, ...input) {
  var finger = Finger.free
  var held: F64? = none
  live thumb: F64 = @held else position

  fn press(event: PointerEvent) {
    @finger = if event.touch or event.pen {
      :undecided(event.client_x, event.client_y)
    } else {
      :free
    }
  }

  fn follow(event: PointerEvent) {
    :undecided(x, y) = @finger else return
    if (event.client_x - x).abs() > max((event.client_y - y).abs(), least_drag) { release() }
  }

  fn release() {
    @finger = :free
    if @held.take() is some(chosen) { on.slide(chosen) }
  }

  fn slide(chosen: F64) {
    match @finger {
      :free => on.slide(chosen)
      :undecided(_, _) => @held = chosen
      :scrolling => {}
    }
  }

  <input
    type="range"
    value={@thumb}
    on.input={slide(value)}
    on.pointerdown={press(event)}
    on.pointermove={follow(event)}
    on.pointerup={release()}
    on.pointercancel={(@finger, @held) = (:scrolling, none)}
    on.touchend={release()}
    on.touchcancel={release()}
    on.keydown={release()}
    ...
  />
}

pub view WholeSlider(position: Int, on.slide: Int, ...Slider) {
  <Slider
    position={F64(position)}
    on.slide={on.slide(value.to_int() else panic("a slider's value is finite"))}
    ...
  />
}
