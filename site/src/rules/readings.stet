// What the follower itself is doing at each whole degree of its journey. Distances are in
// micrometers, time is in turns, and forces are in micronewtons.
import ./cams { steps_a_degree }
import ./contact
import ./flights { Flight }
import ./machines { Machine }

// Where a value changes abruptly, a reading has the one just after.
pub data Reading { height: Int, velocity: Int, load: Load }

// An impact has neither an acceleration nor a force, since no number would be true.
pub type Load = finite(acceleration: Int, force: Int) | impact

pub fn each_degree(machine: Machine) -> List<Reading> {
  claim 2 * result.size == machine.journey.size
  claim every degree, reading in result { reading == at_degree(machine, degree) }

  // Nobody sizes a part from a table that hides an impact, even one as the journey starts over.
  claim every step in 0..machine.journey.size {
    degree = if step == machine.journey.size - 1 { 0 } else { (step + 1) / 2 }
    is_jolted = machine.is_jolted(step, :upward) or machine.is_jolted(step, :downward)
    if is_jolted { result[degree].load == :impact }
  }

  List.filled_by(machine.journey.size / steps_a_degree, degree => at_degree(machine, degree))
}

// An impact at the half degree before this one has no reading of its own, so it's flagged here.
fn at_degree(machine: Machine, degree: Int) -> Reading {
  require 0 <= 2 * degree < machine.journey.size

  spec now = 2 * degree
  spec motion = machine.turn[now % 720]
  spec earlier = if degree == 0 { machine.journey.size - 1 } else { now - 1 }
  claim (result.load == :impact) == (machine.is_struck(now) or machine.is_struck(earlier))

  // The cam is never said to pull, or to push a follower that's in the air.
  claim if result.load is :finite(_, force) {
    force >= 0 and if machine.journey[now] is :flying(_) { force == 0 }
  }

  // A follower that stays on the cam has the cam's own numbers, from just after the step.
  claim if machine.journey[now] is not :flying(_) and not contact.covers(machine.lost, now % 720) {
    result.height == motion.lift
      and result.velocity == motion.velocity.after
      and if result.load is :finite(acceleration, force) {
        motion.acceleration is :finite(asked)
          and acceleration == asked.after
          and contact.force(motion, machine.rpm, machine.spring) is :finite(felt)
          and force == felt.after
      }
  }

  step = degree * steps_a_degree
  reading = at_step(machine, step)
  if machine.steps_since_blow(step, steps_a_degree) is none { return reading }
  Reading { ..reading, load: :impact }
}

fn at_step(machine: Machine, step: Int) -> Reading {
  flight = machine.journey[step].flight_just_after() else return on_the_cam(machine, step)
  in_the_air(machine, step, flight)
}

fn on_the_cam(machine: Machine, step: Int) -> Reading {
  motion = machine.motion(step)
  load: Load = match (motion.acceleration, contact.force(motion, machine.rpm, machine.spring)) {
    (:finite(acceleration), :finite(force)) => :finite(acceleration.after, force.after)
    else => :impact
  }

  Reading { height: motion.lift, velocity: motion.velocity.after, load }
}

fn in_the_air(machine: Machine, step: Int, flight: Flight) -> Reading {
  Reading {
    height: whole(machine.follower_height(step)),
    velocity: whole(flight.velocity),
    load: :finite(whole(flight.acceleration(machine.rpm, machine.spring)), 0),
  }
}

fn whole(value: F64) -> Int { value.round().to_int() else panic("a flight gave no number") }
