// What the follower does between one step and the next, which is what shakes a lever. Distances are
// in micrometers, and time is in turns.
import ./cams { Sides, steps_a_turn }
import ./flights { Flight }
import ./machines { Machine }

pub const step_time = 1.0 / F64(steps_a_turn)

// The follower's velocity changes at once by `jolt`. Then, for `time`, its acceleration starts at
// `acceleration` and changes at the steady rate `jerk`.
pub data Leg { jolt: F64, time: F64, acceleration: F64, jerk: F64 }

// A step is one leg, unless the follower lands on the way.
pub data Crossing { first: Leg, after_landing: Leg? = none }

pub fn crossing(machine: Machine, step: Int) -> Crossing {
  next = (step + 1) % machine.journey.size
  flight = machine.journey[step].onward_flight() else {
    velocity = machine.motion(step).velocity
    jolt = F64(velocity.after - velocity.before)
    from = Pace { velocity: F64(velocity.after), acceleration: F64(flanks(machine, step).after) }
    return Crossing { first: Leg.between(from, arrival(machine, next), step_time, jolt: jolt) }
  }

  share = machine.journey[next].landing()
    else return Crossing { first: through_the_air(machine, flight, 1.0) }

  // A stiff lever on a slow machine swings by a tenth of a cycle in a step, so the jolt has to come
  // at its true moment.
  spot = machine.motion(next).approach.at(share)
  falling = flight.after(share, machine.rpm, machine.spring)
  caught = Pace {
    velocity: spot.velocity,
    acceleration: max(spot.acceleration, falling.acceleration(machine.rpm, machine.spring)),
  }

  Crossing {
    first: through_the_air(machine, flight, share),
    after_landing: Leg.between(
      caught,
      arrival(machine, next),
      (1.0 - share) * step_time,
      jolt: spot.velocity - falling.velocity,
    ),
  }
}

data Pace { velocity: F64, acceleration: F64 }

// A leg that gains exactly the velocity between its ends, and whose acceleration changes by as much
// as theirs. Joining the two accelerations would lose a thousandth of a short stroke's velocity.
fn Leg.between(from: Pace, to: Pace, time: F64, jolt: F64 = 0.0) -> Leg {
  (gain, change) = (to.velocity - from.velocity, to.acceleration - from.acceleration)
  Leg { jolt, time, acceleration: gain / time - change / 2.0, jerk: change / time }
}

// How a follower that was on the cam comes up to this step. If it flies on from there, it was let
// go on the way, and it never slows harder than its spring can slow it.
fn arrival(machine: Machine, step: Int) -> Pace {
  asked = F64(flanks(machine, step).before)
  flight = machine.journey[step].onward_flight()
    else return Pace { velocity: F64(machine.motion(step).velocity.before), acceleration: asked }

  free = in_flight(machine, flight)
  Pace { ..free, acceleration: max(asked, free.acceleration) }
}

// The cam's acceleration on each side of a step. Only a ramp has corners, and it's straight on both
// sides of them. The corner itself is the leg's jolt.
fn flanks(machine: Machine, step: Int) -> Sides {
  match machine.motion(step).acceleration {
    :finite(sides) => sides
    :impact(_) => Sides { before: 0, after: 0 }
  }
}

// `share` is how much of the step is flown, and is above zero.
fn through_the_air(machine: Machine, flight: Flight, share: F64) -> Leg {
  end = flight.after(share, machine.rpm, machine.spring)
  Leg.between(in_flight(machine, flight), in_flight(machine, end), share * step_time)
}

fn in_flight(machine: Machine, flight: Flight) -> Pace {
  Pace { velocity: flight.velocity, acceleration: flight.acceleration(machine.rpm, machine.spring) }
}

pub fn Leg.acceleration_at(self, time: F64) -> F64 { @acceleration + @jerk * time }
