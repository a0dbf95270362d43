// The cam, its follower and its spring, at one step of a journey.
import ../drawing/outline { Point, base_radius }
import ../drawing/stage { Stage }
import ../drawing/units
import ../rules/cams { Micrometers, Motion }
import ../rules/machines { Machine }
import ../rules/timing { Phase }

// An impact takes no time, so its flash is kept for this many steps to be seen at all.
const flash_steps = 36

// The label is in tenths of a millimeter.
const least_labeled_gap: Micrometers = 100.0

pub view Rig(machine: Machine, step: Int) {
  live fit = Stage(machine)
  live tip_y = -base_radius - units.millimeters(machine.follower_height(step))
  live edge_y = -base_radius - units.millimeters(F64(machine.motion(step).lift))

  (frame_top, frame_bottom) = (@fit.frame_top(), @fit.frame_bottom())
  (spring_foot, spring_head) = @fit.spring_ends(@tip_y)
  wire = 0.6 * F64(machine.spring).sqrt()
  shows_gap = machine.gap(step) >= least_labeled_gap

  <span class="rig drawing">
    <svg
      viewBox="{-stage.width / 2.0} {stage.top} {stage.width} {stage.height}"
      role="img"
      aria-label="The cam and its follower"
    >
      <g transform="translate(0 {@fit.place(0.0)}) scale({@fit.zoom()})">
        <g class="wheel" transform="rotate({-outline.degrees_at(step)})">
          <Wheel machine={machine}/>
        </g>
        <g class="follower" transform="translate(0 {@tip_y.round_to(2)})">
          // The rod is long enough to pass through the frame even from the base circle.
          <path d="M0,0L-3,-8V{frame_top + base_radius - 6.0}H3V-8Z"/>
          <rect x="-13" y="-16" width="26" height="3.5" rx="1"/>
        </g>
        <path
          class="spring"
          d={outline.coil(spring_foot, spring_head, @fit.spring_bends(wire))}
          stroke-width={wire}
        />
        <path
          class="frame"
          d="M-38,{frame_bottom}h34V{frame_top}h-34ZM4,{frame_bottom}h34V{frame_top}h-34Z"
        />
        if machine.steps_since_blow(step, flash_steps) is some(age) {
          <path
            class="flash"
            d={outline.starburst(11.0)}
            transform="translate(0 {@edge_y})"
            opacity={1.0 - F64(age) / F64(flash_steps)}
          />
        }
        if shows_gap { <path class="gap" d="M0,{@edge_y}V{@tip_y}h16"/> }
      </g>
    </svg>
    // The label is HTML, so that it doesn't shrink with the picture, and can take two lines.
    if shows_gap {
      at = @fit.percent_across(Point { x: 16.5, y: @tip_y - 0.5 })
      <span class="gap-size" aria-hidden="true" style.left="{at.x}%" style.top="{at.y}%">
        <span>"{units.millimeters(machine.gap(step)).to_fixed(1)} mm"</span> " "
        <span>"of air"</span>
      </span>
    }
  </span>
}

// This is a view of its own so that it isn't worked out again at every frame.
view Wheel(machine: Machine) {
  timing = machine.cam.timing

  <Disc turn={machine.turn}/>
  for phase in Phase.all {
    <path
      class="band phase-{phase.name}"
      d={outline.arc(25.0, timing.start(phase), timing.end(phase))}
    />
  }
  for span in machine.lost key span.first {
    <path class="lost" d={outline.edge(machine.turn, span)}/>
  }
}

pub view Disc(turn: [Motion]) {
  <path class="cam" d={outline.whole(turn)}/>
  <circle class="base-circle" r={base_radius}/>
  <circle class="hub" r="15"/>
  <path class="bore" d="M-2.2,-7.7V-10.5H2.2V-7.7A8,8 0 1 1 -2.2,-7.7Z"/>
}
