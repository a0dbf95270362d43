import ./samples { Rebounder, RunningMachine, WildMachine, cam_of }

// At 300 rpm the ramp lets go at 0.4 m/s, with the spring squeezed by 30 mm. It's back in
// 2 × atan(400 / √2000 / 30) / √2000 = 12.958 ms, which is 46.65 steps, and as fast as it left.
test "a landing comes at its true moment, and stops the fall at once" {
  machine = Machine(cam_of(:ramp, 90, 60, 120), 300, 4)
  landed = crossing(machine, 226)
  expect (landed.first.time / step_time).is_near(0.65, 0.01)
  expect (landed.after_landing?.jolt else 0.0).is_near(80_000.0, 1.0)
}

test "a bottom corner is a jolt, and a top one only lets go" {
  machine = Machine(cam_of(:ramp, 90, 60, 120), 300, 4)
  expect crossing(machine, 0).first.jolt == 80_000.0
  expect crossing(machine, 180).first.jolt == 0.0
}

// The velocity that's gained after the jolt.
fn gain(leg: Leg) -> F64 { (leg.acceleration + leg.jerk * leg.time / 2.0) * leg.time }

// How far a leg goes, if it has this velocity just after the jolt.
fn distance(leg: Leg, velocity: F64) -> F64 {
  (velocity + (leg.acceleration / 2.0 + leg.jerk * leg.time / 6.0) * leg.time) * leg.time
}

// Each step's legs have to take the follower from its height to the next step's.
fn check_path(machine: Machine) {
  for step in 0..machine.journey.size {
    legs = crossing(machine, step)
    var (height, velocity) = match machine.journey[step].onward_flight() {
      some(flight) => (flight.height, flight.velocity)
      else => (F64(machine.motion(step).lift), F64(machine.motion(step).velocity.before))
    }

    var time = 0.0
    for leg in [some(legs.first), legs.after_landing].filter_map(leg => leg) {
      height += distance(leg, velocity + leg.jolt)
      velocity += leg.jolt + gain(leg)
      time += leg.time
    }

    // The two lifts are each rounded by half a micrometer. The rest is for a journey's seam, and
    // for a step in which the follower is let go, where one leg is only a close fit.
    expect height.is_near(machine.follower_height((step + 1) % machine.journey.size), 2.1)
    expect time.is_near(step_time, 1e-12)
  }
}

test "the legs join up the journey's steps" (drawn: RunningMachine) { check_path(drawn.machine()) }

test "the legs join up the steps of a flight that outlasts a turn" (wild: WildMachine) {
  check_path(wild.machine())
}

test "the legs join up the steps of a throw from a landing" (drawn: Rebounder) {
  check_path(drawn.machine())
}
