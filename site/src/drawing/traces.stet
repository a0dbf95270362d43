// From a value at each step to a chart's curve. Each turn gets a curve of its own, so a journey of
// several turns is drawn with one over another. A step that has no value leaves a break.
import ../rules/cams { Micrometers, Motion, Sides, steps_a_turn }
import ./outline { Point, degrees_at }
import ./plots { Pen, Trace }
import ./units

// Both sides of each step are plotted, so an abrupt change is drawn as a vertical line.
pub fn of_sides(
  pen: Pen,
  steps: Int,
  sides_at: fn(Int) -> Sides?,
  to_unit: fn(Int) -> F64,
) -> Trace {
  by_turn(
    pen,
    steps,
    step => sides_at(step).map(both => (to_unit(both.before), to_unit(both.after))),
  )
}

// A distance never changes abruptly. It's charted in millimeters.
pub fn of_distance(pen: Pen, steps: Int, distance_at: fn(Int) -> Micrometers?) -> Trace {
  by_turn(pen, steps, step => {
    y = units.millimeters(try distance_at(step))
    (y, y)
  })
}

pub fn of_lift(pen: Pen, turn: [Motion]) -> Trace {
  of_distance(pen, turn.size, step => F64(turn[step].lift))
}

// `values_at` gives the values just before a step and just after it, in the chart's unit.
fn by_turn(pen: Pen, steps: Int, values_at: fn(Int) -> (F64, F64)?) -> Trace {
  var points = List<Point?>()
  for step in 0..steps {
    if step % steps_a_turn == 0 { points.push(none) }
    if values_at(step) is some((before, after)) {
      points.push(Point { x: degrees_at(step), y: before })
      if after != before { points.push(Point { x: degrees_at(step), y: after }) }
    } else {
      points.push(none)
    }
  }

  Trace(pen, points)
}
