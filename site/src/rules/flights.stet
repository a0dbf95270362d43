// A follower that has only its spring on it: how it's thrown, how it swings, and when it lands.
// Distances are in micrometers, and time is in turns.
import ./bisection { first_moment }
import ./cams { Arc, Spot, steps_a_turn }
import ./contact { Rpm, Stiffness, follower_kilograms, preload_squeeze }

pub data Flight { height: F64, velocity: F64 }

// The flight of a follower that's thrown from an arc, as it is at the arc's end. It dates from the
// moment that the pull began, or from the share `earliest` of the arc if that's later. It keeps the
// velocity that the cam had then.
pub fn Flight.thrown_from(arc: Arc, earliest: F64, rpm: Rpm, spring: Stiffness) -> Flight {
  thrown = first_moment(earliest, share => {
    spot = arc.at(share)
    spot.acceleration < spring_acceleration(spot.height, rpm, spring)
  })

  spot = arc.at(thrown)
  Flight { height: spot.height, velocity: spot.velocity }.after(1.0 - thrown, rpm, spring)
}

// The share of the coming arc at which the flight meets it, if it's inside the cam by the arc's
// end.
pub fn Flight.landing_on(self, arc: Arc, rpm: Rpm, spring: Stiffness) -> F64 {
  first_moment(0.0, share => @after(share, rpm, spring).is_inside(arc.at(share)))
}

// A flight that has only just begun mustn't land by a float's rounding.
const rounding_allowance = 1e-6

pub fn Flight.is_inside(self, cam: Spot) -> Bool { @height < cam.height - rounding_allowance }

// How fast the follower swings on its spring, in radians a turn.
fn swing_rate(rpm: Rpm, spring: Stiffness) -> F64 {
  radians_a_second = (F64(spring) * 1000.0 / F64(follower_kilograms)).sqrt()
  radians_a_second * 60.0 / F64(rpm)
}

// A mass on a spring swings about the spring's free length. This is the exact solution, so no error
// builds up over a long flight.
pub fn Flight.after(self, steps: F64, rpm: Rpm, spring: Stiffness) -> Flight {
  radians_a_turn = swing_rate(rpm, spring)
  swing = radians_a_turn / F64(steps_a_turn) * steps
  squeeze = @height + F64(preload_squeeze)
  Flight {
    height: squeeze * swing.cos() + @velocity / radians_a_turn * swing.sin() - F64(preload_squeeze),
    velocity: @velocity * swing.cos() - squeeze * radians_a_turn * swing.sin(),
  }
}

// The acceleration of a follower at this height that has only its spring on it.
fn spring_acceleration(height: F64, rpm: Rpm, spring: Stiffness) -> F64 {
  -swing_rate(rpm, spring).powi(2) * (height + F64(preload_squeeze))
}

pub fn Flight.acceleration(self, rpm: Rpm, spring: Stiffness) -> F64 {
  spring_acceleration(@height, rpm, spring)
}
