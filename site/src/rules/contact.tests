import ./cams
import ./laws { Law }
import ./samples { AnyCam, cam_of }

test "in a hold or a rest, the cam feels only the spring" {
  expect force(cams.usual.motion(240), 800, 4)
    == :finite(Sides { before: 120_000_000, after: 120_000_000 })
  expect force(cams.usual.motion(600), 800, 4)
    == :finite(Sides { before: 40_000_000, after: 40_000_000 })
}

// Half way up a 90° parabola, the follower slows by 1.28 m a turn squared. At 375 rpm that's
// 50 m/s², which takes 100 N, and a 5 N/mm spring that's squeezed by 20 mm gives exactly that.
test "a force of exactly zero isn't a loss of contact" {
  turn = cam_of(:parabolic, 90, 60, 120).turn()
  expect force(turn[90], 375, 5) == :finite(Sides { before: 200_000_000, after: 0 })
  expect lost_spans(turn, 375, 5).is_empty()
  expect lost_spans(turn, 376, 5) == [Span { first: 90, last: 90 }]
  expect jump_speed(turn, 5) == 376
  expect peak_load(turn, 375, 5) == :finite(200_000_000)
  expect peak_load(turn, 376, 5) == :impact
}

test "a ramp loses contact at its two top corners, however slowly it turns" {
  turn = cam_of(:ramp, 90, 60, 120).turn()
  expect lost_spans(turn, 1, 24) == [Span { first: 180, last: 180 }, Span { first: 300, last: 300 }]
  expect jump_speed(turn, 24) == 1
  expect peak_load(turn, 1, 24) == :impact
}

test "a short return loses contact as soon as a short rise does" {
  short_rise = jump_speed(cam_of(:harmonic, 60, 60, 120).turn(), 4)
  expect short_rise == 247
  expect jump_speed(cam_of(:harmonic, 120, 60, 60).turn(), 4) == short_rise
}

test "a gentle cam with a stiff spring holds at the top speed" {
  expect jump_speed(cam_of(:harmonic, 180, 0, 180).turn(), 24) is none
}

// This model works in meters and seconds, and gets each acceleration from the lift alone.
fn modeled_jump_speed(height: fn(F64) -> F64, degrees: Int, spring: Int) -> F64 {
  var lowest = 1e9
  for i in 1..4000 {
    (x, dx) = (F64(i) / 4000.0, 1.0 / 4000.0)
    bend = (height(x + dx) - 2.0 * height(x) + height(x - dx)) / (dx * dx)
    if bend >= 0.0 { continue }
    newtons = F64(spring) * 1000.0 * (0.01 + 0.02 * height(x))
    stroke_seconds = (2.0 * 0.02 * -bend / newtons).sqrt()
    lowest = min(lowest, 60.0 * F64(degrees) / 360.0 / stroke_seconds)
  }

  lowest
}

test "the jump speed matches a plain model" (drawn: AnyCam, spring: Stiffness) {
  cam = drawn.cam()
  if cam.law == :ramp { return }  // Its corners have a test of their own.
  expected = modeled_jump_speed(
    x => match cam.law {
      :parabolic => if x < 0.5 { 2.0 * x * x } else { 4.0 * x - 2.0 * x * x - 1.0 }
      :harmonic => (90.0 * x).to_radians().sin().powi(2)
      :polynomial => x * x * x * (10.0 + x * (6.0 * x - 15.0))
      else => x - (360.0 * x).to_radians().sin() / 360.0.to_radians()
    },
    min(cam.timing.rise, cam.timing.fall),
    spring,
  )

  match jump_speed(cam.turn(), spring) {
    some(rpm) => expect -0.5 < F64(rpm) - expected < 1.5
    none => expect expected > 799.5
  }
}

test "as the essay says, no smooth law jumps before the cycloid" {
  for stroke in 30..=180 {
    cycloid =
      jump_speed(cam_of(:cycloidal, stroke, 0, stroke).turn(), 4) else panic("it never jumps")
    for law in [Law.parabolic, Law.harmonic, Law.polynomial] {
      expect lost_spans(cam_of(law, stroke, 0, stroke).turn(), cycloid, 4).is_empty()
    }
  }
}
