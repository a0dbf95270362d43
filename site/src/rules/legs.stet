// What the follower does between one step and the next, which is what shakes a lever. Distances are
// in micrometers, and time is in turns.
import ./cams { Sides, steps_a_turn }
import ./flights { Flight }
import ./machines { Machine }

pub const step_time = 1.0 / F64(steps_a_turn)

// The follower's velocity changes at once by `jolt`. Then, for `time`, its acceleration starts at
// `acceleration` and changes at the steady rate `jerk`.
pub data Leg { jolt: F64, time: F64, acceleration: F64, jerk: F64 }

// A step is one leg, unless the follower lands on the way.
pub data Crossing { first: Leg, after_landing: Leg? = none }

pub fn crossing(machine: Machine, step: Int) -> Crossing {
  next = machine.journey[(step + 1) % machine.journey.size]
  if next is :riding { return Crossing { first: along_the_cam(machine, step) } }

  flight = match machine.journey[step] {
    :flying(under_way) => under_way
    else => Flight.thrown_by(machine.motion(step))
  }

  if next is :flying(_) {
    return Crossing { first: through_the_air(machine, flight, 1.0) }
  }

  landing(machine, step, flight)
}

// A leg whose acceleration changes by `change`, and that gains exactly `gain` in velocity. Joining
// the accelerations at its two ends would lose a thousandth of a short stroke's velocity.
fn Leg.gaining(gain: F64, change: F64, time: F64, jolt: F64 = 0.0) -> Leg {
  Leg { jolt, time, acceleration: gain / time - change / 2.0, jerk: change / time }
}

fn along_the_cam(machine: Machine, step: Int) -> Leg {
  (velocity, next) = (machine.motion(step).velocity, machine.motion(step + 1).velocity)
  change = flanks(machine, step + 1).before - flanks(machine, step).after
  jolt = F64(velocity.after - velocity.before)
  Leg.gaining(F64(next.before - velocity.after), F64(change), step_time, jolt: jolt)
}

// The cam's acceleration on each side of a step. Only a ramp has corners, and it's straight on both
// sides of them. The corner itself is the leg's jolt.
fn flanks(machine: Machine, step: Int) -> Sides {
  match machine.motion(step).acceleration {
    :finite(sides) => sides
    :impact(_) => Sides { before: 0, after: 0 }
  }
}

// `share` is how much of the step is flown, and is above zero.
fn through_the_air(machine: Machine, flight: Flight, share: F64) -> Leg {
  (rpm, spring) = (machine.rpm, machine.spring)
  end = flight.after(share, rpm, spring)
  change = end.acceleration(rpm, spring) - flight.acceleration(rpm, spring)
  Leg.gaining(end.velocity - flight.velocity, change, share * step_time)
}

// The journey has a landing at the first step after it. A stiff lever on a slow machine swings by a
// tenth of a cycle in a step, so the jolt has to come at its true moment.
fn landing(machine: Machine, step: Int, flight: Flight) -> Crossing {
  cam = along_the_cam(machine, step)
  (lift, velocity) = (F64(machine.motion(step).lift), F64(machine.motion(step).velocity.after))

  var clear = 0.0, inside = 1.0
  for _ in 0..20 {
    middle = (clear + inside) / 2.0
    edge = lift + cam.distance(velocity, middle * step_time)
    if flight.after(middle, machine.rpm, machine.spring).height > edge {
      clear = middle
    } else {
      inside = middle
    }
  }

  share = (clear + inside) / 2.0
  time = share * step_time
  Crossing {
    first: through_the_air(machine, flight, share),
    after_landing: Leg {
      jolt: velocity + cam.gain(time) - flight.after(share, machine.rpm, machine.spring).velocity,
      time: step_time - time,
      acceleration: cam.acceleration_at(time),
      jerk: cam.jerk,
    },
  }
}

pub fn Leg.acceleration_at(self, time: F64) -> F64 { @acceleration + @jerk * time }

// The velocity that's been gained since the jolt.
fn Leg.gain(self, time: F64) -> F64 { (@acceleration + @jerk * time / 2.0) * time }

// How far the leg has gone, if it had this velocity just after the jolt.
fn Leg.distance(self, velocity: F64, time: F64) -> F64 {
  (velocity + (@acceleration / 2.0 + @jerk * time / 6.0) * time) * time
}
