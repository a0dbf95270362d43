// The bare slider that all the others are made from. A browser moves a slider as soon as a finger
// lands on its track, before anyone knows whether that finger has come to scroll the page. So this
// holds the value back until the finger lifts or slides sideways.

type Finger = undecided(Touch) | sliding(began_with: Int) | scrolling

// Where a finger came down, and the value that the browser gave the slider for that.
data Touch { x: F64, y: F64, wanted: Int? = none, is_going_sideways: Bool = false }

// `on.grab` hears that the reader has taken hold of the slider, even if it doesn't move.
pub view Track(number: Int, on.slide: Int, on.grab, ...input) {
  var finger: Finger? = none

  fn press(event: PointerEvent) {
    if event.touch or event.pen {
      @finger = :undecided(Touch { x: event.client_x, y: event.client_y })
    } else {
      @finger = none
      on.grab()
    }
  }

  fn follow(event: PointerEvent) {
    if edit @finger is some(:undecided(touch)) {
      touch.is_going_sideways = (event.client_x - touch.x).abs() > (event.client_y - touch.y).abs()
    }
  }

  fn offer(wanted: Int) {
    match @finger {
      none | some(:sliding(_)) => on.slide(wanted)
      some(:undecided(touch)) if touch.is_going_sideways => {
        @finger = :sliding(number)
        on.grab()
        on.slide(wanted)
      }
      some(:undecided(touch)) => @finger = :undecided(Touch { ..touch, wanted })

      // On a diagonal the browser goes on sliding while it scrolls.
      some(:scrolling) => {}
    }
  }

  fn lift() {
    if @finger is some(:undecided(touch)) {
      on.grab()
      if touch.wanted is some(wanted) { on.slide(wanted) }
    }

    @finger = none
  }

  // The browser has taken the finger over. As with a knob, an interrupted drag is undone.
  fn cancel() {
    if @finger is some(:sliding(began_with)) { on.slide(began_with) }
    if @finger is not none { @finger = :scrolling }
  }

  <input
    type="range"
    ...
    value={number}
    on.input={offer(value)}
    on.pointerdown={press(event)}
    on.pointermove={follow(event)}
    on.pointerup={lift()}
    on.pointercancel={cancel()}
    on.touchend={@finger = none}
    on.touchcancel={@finger = none}
    on.keydown={@finger = none}
  />
}
