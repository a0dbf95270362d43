// The charts of the motion that a cam asks for, each with the ghost of an earlier cam.
import ../rules/cams { Impact, Motion }
import ./plots { Pen, Plot, Scale, Trace }
import ./traces
import ./units

// The numbers are for one turn a second.
pub const chart_rpm = 60

pub fn lift(turn: [Motion], earlier: [Motion]) -> Plot {
  Plot {
    name: "lift",
    title: "Lift",
    unit: "mm",
    summary: "always 20 mm",
    least_scale: Scale { low: -2.0, high: 24.0 },
    traces: [traces.of_lift(:ghost, earlier), traces.of_lift(:main, turn)],
  }
}

pub fn speed(turn: [Motion], earlier: [Motion]) -> Plot {
  Plot {
    name: "speed",
    title: "Speed",
    unit: "mm/s",
    summary: "peak {speed_text(cams.peak_velocity(turn))}",
    least_scale: Scale { low: -280.0, high: 280.0 },
    traces: [speed_trace(:ghost, earlier), speed_trace(:main, turn)],
  }
}

pub fn acceleration(turn: [Motion], earlier: [Motion]) -> Plot {
  claim are_corners(result.impacts, turn)
  claim if not result.impacts.is_empty() { result.summary == "impact: no finite peak" }

  impacts = corners(turn)
  Plot {
    name: "acceleration",
    title: "Acceleration",
    unit: "m/s²",
    summary: match cams.peak_acceleration(turn) {
      :finite(peak) => "peak {acceleration_text(peak)}"
      :impact => "impact: no finite peak"
    },
    is_alarming: not impacts.is_empty(),
    least_scale: Scale { low: -4.6, high: 4.6 },
    traces: [acceleration_trace(:ghost, earlier), acceleration_trace(:main, turn)],
    impacts,
  }
}

pub fn speed_text(velocity: Int) -> Text {
  "{units.millimeters_a_second(velocity, chart_rpm).to_fixed(0)} mm/s"
}

pub fn acceleration_text(value: Int) -> Text {
  "{units.meters_a_second_squared(value, chart_rpm).to_fixed(2)} m/s²"
}

fn speed_trace(pen: Pen, turn: [Motion]) -> Trace {
  traces.of_sides(
    pen,
    turn.size,
    step => turn[step].velocity,
    value => units.millimeters_a_second(value, chart_rpm),
  )
}

fn acceleration_trace(pen: Pen, turn: [Motion]) -> Trace {
  traces.of_sides(
    pen,
    turn.size,
    step => if turn[step].acceleration is :finite(sides) { sides } else { none },
    value => units.meters_a_second_squared(value, chart_rpm),
  )
}

// There's an arrow at each abrupt change of velocity, which points its way, and there are no
// others.
spec fn are_corners(arrows: [Impact], turn: [Motion]) -> Bool {
  are_real = every arrow in arrows {
    0 <= arrow.step < turn.size and turn[arrow.step].acceleration == :impact(arrow.direction)
  }

  are_real and every step, motion in turn {
    motion.velocity.before == motion.velocity.after or any arrow in arrows { arrow.step == step }
  }
}

fn corners(turn: [Motion]) -> List<Impact> {
  claim are_corners(result, turn)

  var found = List<Impact>()
  for step, motion in turn {
    if motion.acceleration is :impact(direction) { found.push(Impact { step, direction }) }
  }

  found
}
