import ../rules/samples { AnyCam }

test "the acceleration curve leaves out a ramp's corners, and no other step" (drawn: AnyCam) {
  cam = drawn.cam()
  plot = acceleration(cam.turn(), cams.usual.turn())
  curve = plot.traces.first_where(line => line.pen == :main) else panic("there's no curve")
  plotted =
    Set.of(curve.strokes.flat_map(stroke => stroke.map(point => (point.x * 2.0).to_int_clamped())))
  joints = [0, cam.timing.end(:rise), cam.timing.end(:hold), cam.timing.end(:fall)]
  for step in 0..720 {
    is_corner = cam.law == :ramp and joints.any(degrees => degrees * 2 == step)
    expect plotted.has(step) == not is_corner
  }
}
