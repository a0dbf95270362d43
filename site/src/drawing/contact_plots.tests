import ../rules/contact { Rpm, Stiffness }
import ../rules/laws { Law }
import ../rules/samples { AnyCam, WildMachine, cam_of }

fn drawn(plot: Plot, pen: Pen) -> List<Point> {
  plot.traces
    .filter(curve => curve.pen == pen)
    .flat_map(curve => curve.strokes)
    .flat_map(stroke => stroke)
}

fn check_forces(machine: Machine) {
  plot = force(machine)
  for point in drawn(plot, :main) {
    expect point.y >= 0.0
    expect not plot.impacts.any(impact => degrees_at(impact.step) == point.x)
  }

  for point in drawn(plot, :pull) {
    expect point.y <= 0.0
    expect plot.lost.any(span => degrees_at(span.first) <= point.x <= degrees_at(span.last))
  }
}

test "a force chart shows pulls only where it's marked, and no force at an impact" (
  any_cam: AnyCam,
  rpm: Rpm,
  spring: Stiffness,
) {
  check_forces(Machine(any_cam.cam(), rpm, spring))
}

test "so does one of several turns" (wild: WildMachine) { check_forces(wild.machine()) }

test "a follower that's thrown is seen to land" (wild: WildMachine) {
  machine = wild.machine()
  expect machine.journey.any(follower => follower is :landing(_)) == not machine.lost.is_empty()
  expect force(machine).impacts.is_empty() == machine.lost.is_empty()
}

test "a jump that's too small to see is still called a jump" {
  cam = cam_of(:parabolic, 90, 60, 120)
  expect height(Machine(cam, 375, 5)).summary == "stays on the cam"
  expect force(Machine(cam, 375, 5)).summary == "peak: 200 N"
  expect height(Machine(cam, 376, 5)).summary == "jumps by under 0.1 mm"
  expect force(Machine(cam, 376, 5)).summary == "peak: impact"
}

fn throw_of(law: Law, rise: Int, hold: Int, fall: Int, rpm: Rpm) -> (Text, Int) {
  machine = Machine(cam_of(law, rise, hold, fall), rpm, 2)
  (height(machine).summary, machine.turns())
}

// Each of these lands where the cam is slowing down, and is thrown again at once.
test throw_of {
  :harmonic, 31, 293, 31, 749  => ("jumps by 70.8 mm", 2)
  :harmonic, 31, 293, 31, 739  => ("jumps by 109.7 mm", 4)
  :harmonic, 31, 287, 37, 592  => ("jumps by 69.2 mm", 1)
  :cycloidal, 30, 299, 31, 455 => ("jumps by 68.7 mm", 1)
  :cycloidal, 30, 60, 120, 800 => ("jumps by 193.4 mm", 2)
}

// It's thrown at 15.03°, touches the cam at 94.5° in the next turn, and falls on to 278°.
test "a flight of two turns is drawn with one over the other" {
  wild = Machine(cam_of(:cycloidal, 30, 60, 120), 800, 2)
  expect height(wild).summary == "jumps by 193.4 mm"
  ends = flight_trace(wild).strokes.map(stroke => (stroke[0].x, stroke[stroke.size - 1].x))
  expect ends == [(16.0, 359.5), (0.0, 278.0)]

  // At 0° the cam feels the spring in the first turn, though not in the second.
  expect drawn(force(wild), :main)[0] == Point { x: 0.0, y: 20.0 }
}

// A separate program took some 300 turns to settle the first, and thousands for the second.
test "a bounce that's slow to settle is shown once it has" {
  slow = Machine(cam_of(:parabolic, 104, 28, 115), 797, 2)
  expect height(slow).summary == "jumps by 47.7 mm" and force(slow).impacts.size == 1
  expect throw_of(:parabolic, 49, 62, 136, 689) == ("jumps by 94.0 mm", 1)
}

test "a touchy bounce still has a pattern, with one of the heights that it can reach" {
  expect Machine(cam_of(:cycloidal, 36, 278, 46), 706, 2).widest_gap().is_near(102_500.0, 18_000.0)
}

test "a stiff spring leaves room for an impact's arrow below zero" {
  expect force(Machine(cam_of(:ramp, 90, 60, 120), 100, 24)).scale().depth(0.0) < 76.0
}

test load_text {
  :finite(279_000_001) => "280 N"
  :finite(280_000_000) => "280 N"
  :finite(280_000_001) => "281 N"
}
