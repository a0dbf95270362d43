// The cam's shapes as SVG paths, in millimeters from the center of its shaft. Angles run clockwise
// from the top, where the follower is.
import ../rules/cams { Motion, steps_a_degree, steps_a_turn }
import ../rules/contact { Span }
import ./units

pub const base_radius = 42.0

pub data Point { x: F64, y: F64 }

pub fn polar(radius: F64, degrees: F64) -> Point {
  angle = degrees.to_radians()
  Point { x: radius * angle.sin(), y: -radius * angle.cos() }
}

pub fn line_through(points: [Point]) -> Text {
  if points.is_empty() { return "" }
  "M" + points.map(point => "{point.x.to_fixed(2)},{point.y.to_fixed(2)}").join("L")
}

// The cam's angle, which starts again with each turn.
pub fn degrees_at(step: Int) -> F64 { F64(step % steps_a_turn) / F64(steps_a_degree) }

// The follower has a pointed tip, so the outline is exactly the lift wrapped round the base circle.
pub fn edge_radius(motion: Motion) -> F64 { base_radius + units.millimeters(F64(motion.lift)) }

fn edge_point(turn: [Motion], step: Int) -> Point {
  polar(edge_radius(turn[step]), degrees_at(step))
}

pub fn edge(turn: [Motion], span: Span) -> Text {
  // The last point is given twice, so that a span of one step is drawn as a dot.
  count = span.last - span.first + 2
  line_through(List.filled_by(count, i => edge_point(turn, min(span.first + i, span.last))))
}

pub fn whole(turn: [Motion]) -> Text {
  line_through(List.filled_by(turn.size, step => edge_point(turn, step))) + "Z"
}

pub fn arc(radius: F64, from: Int, to: Int) -> Text {
  line_through(List.filled_by(to - from + 1, i => polar(radius, F64(from + i))))
}

// A spring as a zigzag between two heights.
pub fn coil(bottom: F64, top: F64, bends: Int) -> Text {
  line_through(List.filled_by(bends + 1, i => Point {
    x: if i % 2 == 0 { -10.0 } else { 10.0 },
    y: bottom + (top - bottom) * F64(i) / F64(bends),
  }))
}

pub fn starburst(radius: F64) -> Text {
  points =
    List.filled_by(16, i => polar(if i % 2 == 0 { radius } else { radius * 0.4 }, F64(i) * 22.5))
  line_through(points) + "Z"
}
