// Dragging the end of a phase, round the cam or along the charts.
import icons { Icon }
import ../rules/timing { Phase, Timing }

// A drag is measured from the timing that it began with, so whatever it squeezes springs back.
data Grip { phase: Phase, pointer: Int, began_with: Timing }

pub helper drag(shares: Timing, on.retime: Timing) {
  var grip: Grip? = none

  pub live held: Phase? = @grip?.phase

  pub fn grab(phase: Phase, event: PointerEvent) {
    if @grip is none and event.button == 0 {
      @grip = Grip { phase, pointer: event.id, began_with: shares }
    }
  }

  pub fn move_to(degrees: F64, event: PointerEvent) {
    if @grip is some(grip) and grip.pointer == event.id {
      on.retime(grip.began_with.with_end(grip.phase, degrees.round().to_int_clamped()))
    }
  }

  pub fn release(event: PointerEvent) {
    if @grip?.pointer == event.id { @grip = none }
  }

  // An interrupted drag is undone.
  pub fn cancel(event: PointerEvent) {
    if @grip is some(grip) and grip.pointer == event.id {
      on.retime(grip.began_with)
      @grip = none
    }
  }
}

// The empty move handler keeps the pointer, and the moves bubble up to the figure. The keyboard and
// screen readers have the sliders instead.
pub view Knob(phase: Phase, gesture: drag, left: F64, top: F64) {
  <span
    class="knob phase-{phase.name}"
    class.held={gesture.held == phase}
    aria-hidden="true"
    style.left="{left}%"
    style.top="{top}%"
    on.pointerdown={gesture.grab(phase, event)}
    on.pointermove={}
    on.pointerup={gesture.release(event)}
    on.pointercancel={gesture.cancel(event)}
  >
    if phase == :rise { <Icon name={icons.move_horizontal}/> }
  </span>
}
