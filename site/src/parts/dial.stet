// The cam as a designer draws it: held still inside a protractor, with the follower going round.
import ../drawing/outline
import ../rules/cams { Motion }
import ../rules/timing { Phase, Timing }
import ./dragging { Knob, drag }
import ./rig { Disc }

// In millimeters from the shaft.
const ring_radius = 80.0
const lever_radius = 98.0
const reach = 108.0

pub view Dial(turn: [Motion], earlier: [Motion], shares: Timing, step: Int, on.retime: Timing) {
  live gesture = drag(shares, on.retime: on.retime(value))

  fn follow(event: PointerEvent) {
    phase = @gesture.held else return
    bearing = (event.x - event.width / 2.0).atan2(event.height / 2.0 - event.y).to_degrees()

    // Going the short way round stops a knob at the top, where it would leap to the other end.
    from = F64(shares.end(phase))
    @gesture.move_to(from + (bearing - from + 180.0).floor_mod(360.0) - 180.0, event)
  }

  <div class="dial drawing" on.pointermove={follow(event)}>
    <svg
      viewBox="{-reach} {-reach} {2.0 * reach} {2.0 * reach}"
      role="img"
      aria-label="The cam's outline, with a rise of {shares.rise}°"
    >
      <Disc turn={turn}/>
      <Protractor earlier={earlier} shares={shares}/>
      <path
        class="tip"
        d="M0,0L-3,-8V-14H3V-8Z"
        transform="rotate({outline.degrees_at(step)}) translate(0 {-outline.edge_radius(turn[step])})"
      />
    </svg>
    for phase in timing.adjustable {
      at = outline.polar(knob_radius(phase), F64(shares.end(phase)))
      <Knob
        phase={phase}
        gesture={@gesture}
        left={50.0 + 50.0 * at.x / reach}
        top={50.0 + 50.0 * at.y / reach}
      />
    }
  </div>
}

view Protractor(earlier: [Motion], shares: Timing) {
  <path class="ghost-cam" d={outline.whole(earlier)}/>
  for degrees in 0..360 by 10 {
    <path class="graduation" d="M0,{-ring_radius}v6" transform="rotate({degrees})"/>
  }
  for phase in Phase.all {
    (start, end) = (shares.start(phase), shares.end(phase))
    middle = outline.polar(ring_radius + 15.0, F64(start + end) / 2.0)
    <g class="phase-{phase.name}">
      <path class="ring" d={outline.arc(ring_radius, start, end)}/>
      <path class="spoke" d="M0,-15V{-knob_radius(phase)}" transform="rotate({end})"/>
      if end - start >= 20 { <text x={middle.x} y={middle.y}>"{end - start}°"</text> }
    </g>
  }
}

// The rise's knob is out on a lever, so that the hold's can never hide it.
fn knob_radius(phase: Phase) -> F64 {
  if phase == :rise { lever_radius } else { ring_radius }
}
