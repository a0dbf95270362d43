import ../rules/contact { Rpm }
import ../rules/laws { Law }
import ../rules/levers { Jaw }
import ../rules/samples { AnyMachine, Rebounder, RunningMachine, WildMachine, cam_of }
import ./flex_plots
import ./outline { Point, degrees_at }
import ./plots { Pen }

fn drawn(plot: Plot, pen: Pen) -> List<Point> {
  plot.traces
    .filter(curve => curve.pen == pen)
    .flat_map(curve => curve.strokes)
    .flat_map(stroke => stroke)
}

fn check_forces(machine: Machine) {
  plot = force(machine)
  for point in drawn(plot, :main) { expect point.y >= 0.0 }

  // A turn's curve breaks at its own impacts, so only the other turns' curves pass there.
  strokes = plot.traces.filter(curve => curve.pen == :main).flat_map(curve => curve.strokes)
  for impact in plot.impacts {
    x = degrees_at(impact.step)
    struck = Set.of(plot.impacts.map(other => other.step).filter(step => degrees_at(step) == x))
    expect strokes.count(stroke => stroke[0].x <= x <= stroke[stroke.size - 1].x)
      == machine.turns() - struck.size
  }

  for point in drawn(plot, :pull) {
    expect point.y <= 0.0
    expect plot.lost.any(span => degrees_at(span.first) <= point.x <= degrees_at(span.last))
  }
}

test "a force chart has pulls only at its marks, and no force for a turn where it's struck" (
  sample: AnyMachine,
) {
  check_forces(sample.machine())
}

test "a long bounce's chart has pulls only at its marks, and no force for a turn where it's struck" (
  wild: WildMachine,
) {
  check_forces(wild.machine())
}

// What the picture's follower puts on the cam just before and just after a step, in newtons.
fn modeled_forces(machine: Machine, step: Int) -> List<F64> {
  if machine.journey[step] is :flying(_) { return [0.0] }
  if machine.journey[step] is :landed(_) | :thrown_again(..) { return [] }
  motion = machine.motion(step)
  :finite(sides) = motion.acceleration else return []
  spring = F64(machine.spring * (10_000 + motion.lift)) / 1000.0
  [sides.before, sides.after].map(
    asked => max(spring + 2e-6 * F64(asked) * (F64(machine.rpm) / 60.0).powi(2), 0.0)
  )
}

// The values that a chart's curves have at each step of a turn.
fn values_by_step(points: [Point]) -> List<List<F64>> {
  var values = List.filled(720, List<F64>())
  for point in points { values[(2.0 * point.x).to_int_clamped(0, 719)].push(point.y) }
  values
}

fn has_all(values: [F64], wanted: [F64]) -> Bool {
  wanted.all(one => values.any(value => value.is_near(one, 0.001)))
}

fn check_every_turn(machine: Machine) {
  jaw = Jaw(machine, 65)
  forces = values_by_step(drawn(force(machine), :main))
  heights = values_by_step(drawn(height(machine), :main) + drawn(height(machine), :flight))
  flexes = values_by_step(drawn(flex_plots.flex(jaw), :main))
  for step in 0..720 {
    passes = List.filled_by(machine.turns(), turn => 720 * turn + step)
    felt = passes.flat_map(pass => modeled_forces(machine, pass))
    expect has_all(forces[step], felt) and has_all(felt, forces[step])
    expect has_all(heights[step], passes.map(pass => machine.follower_height(pass) / 1000.0))
    expect has_all(flexes[step], passes.map(pass => jaw.flex[pass] / 1000.0))
  }
}

test "each chart has what the follower does in every turn, and no other force" (
  sample: RunningMachine,
) {
  check_every_turn(sample.machine())
}

test "each chart has every turn of a flight that outlasts one, and no other force" (
  wild: WildMachine,
) {
  check_every_turn(wild.machine())
}

test "each chart has every turn of a throw from a landing, and no other force" (
  rebounder: Rebounder,
) {
  check_every_turn(rebounder.machine())
}

test "a follower that's thrown is seen to land" (wild: WildMachine) {
  machine = wild.machine()
  expect machine.journey.any(follower => follower is :landed(_) | :thrown_again(..))
    == not machine.lost.is_empty()
  expect force(machine).impacts.is_empty() == machine.lost.is_empty()
}

test "a jump that's too small to see is still called a jump" {
  cam = cam_of(:parabolic, 90, 60, 120)
  expect height(Machine(cam, 375, 5)).summary == "stays on the cam"
  expect force(Machine(cam, 375, 5)).summary == "peak: 200 N"
  expect height(Machine(cam, 376, 5)).summary == "jumps by under 0.1 mm"
  expect force(Machine(cam, 376, 5)).summary == "peak: impact"
}

fn throw_of(law: Law, rise: Int, hold: Int, fall: Int, rpm: Rpm) -> (Text, Int) {
  machine = Machine(cam_of(law, rise, hold, fall), rpm, 2)
  (height(machine).summary, machine.turns())
}

// Each of these lands where the cam is slowing down, and is thrown again at once.
test throw_of {
  :harmonic, 31, 293, 31, 749  => ("jumps by 70.8 mm", 2)
  :harmonic, 31, 293, 31, 739  => ("jumps by 109.7 mm", 4)
  :harmonic, 31, 287, 37, 592  => ("jumps by 69.2 mm", 1)
  :cycloidal, 30, 299, 31, 455 => ("jumps by 68.7 mm", 1)
  :cycloidal, 30, 60, 120, 800 => ("jumps by 193.4 mm", 2)
}

// It's thrown at 15.03°, touches the cam at 94.5° in the next turn, and falls on to 278°.
test "a flight of two turns is drawn with one over the other" {
  wild = Machine(cam_of(:cycloidal, 30, 60, 120), 800, 2)
  expect height(wild).summary == "jumps by 193.4 mm"
  ends = flight_trace(wild).strokes.map(stroke => (stroke[0].x, stroke[stroke.size - 1].x))
  expect ends == [(16.0, 359.5), (0.0, 278.0)]

  // At 0° the cam feels the spring in the first turn, though not in the second.
  expect drawn(force(wild), :main)[0] == Point { x: 0.0, y: 20.0 }
}

// A separate program took some 300 turns to settle the first, and thousands for the second.
test "a bounce that's slow to settle is shown once it has" {
  slow = Machine(cam_of(:parabolic, 104, 28, 115), 797, 2)
  expect height(slow).summary == "jumps by 47.7 mm" and force(slow).impacts.size == 1
  expect throw_of(:parabolic, 49, 62, 136, 689) == ("jumps by 94.0 mm", 1)
}

test "a touchy bounce still has a pattern, with one of the heights that it can reach" {
  expect Machine(cam_of(:cycloidal, 36, 278, 46), 706, 2).widest_gap().is_near(102_500.0, 18_000.0)
}

test "a stiff spring leaves room for an impact's arrow below zero" {
  expect force(Machine(cam_of(:ramp, 90, 60, 120), 100, 24)).scale().depth(0.0) < 76.0
}

test load_text {
  :finite(279_000_001) => "280 N"
  :finite(280_000_000) => "280 N"
  :finite(280_000_001) => "281 N"
}
