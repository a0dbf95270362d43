// What the follower really does. It rides the cam until the cam would have to pull, flies on its
// spring alone, and lands without bouncing. Distances are in micrometers, and time is in turns.
import ./bisection { first_moment }
import ./cams { Arc, Motion, steps_a_turn }
import ./contact { Rpm, Stiffness, follower_kilograms, preload_squeeze, would_have_to_pull }

// A landing changes the follower's velocity at once, so the page flags it as an impact. It's at the
// first step after the touch, and `share` is how much of the way from the step before was flown.
pub type Follower = riding | flying(Flight) | landing(share: F64)
pub data Flight { height: F64, velocity: F64 }

// A flight can only end in a landing, and a follower on the cam leaves just when it needs a pull.
pub spec fn can_follow(now: Follower, next: Follower, needs_pull: Bool) -> Bool {
  (next is not :riding) == (now is :flying(_) or needs_pull)
}

// The follower one step later.
pub fn Follower.advanced(
  self,
  motion: Motion,
  next: Motion,
  rpm: Rpm,
  spring: Stiffness,
) -> Follower {
  claim can_follow(self, result, would_have_to_pull(motion, rpm, spring))

  flight = @flight(motion, rpm, spring) else return :riding
  if not flight.is_inside(next.approach, 1.0, rpm, spring) {
    return :flying(flight.after(1.0, rpm, spring))
  }

  :landing(first_moment(0.0, share => flight.is_inside(next.approach, share, rpm, spring)))
}

// The flight that the follower goes on with from this step, or none if it stays on the cam.
pub fn Follower.flight(self, motion: Motion, rpm: Rpm, spring: Stiffness) -> Flight? {
  claim (result is not none) == (self is :flying(_) or would_have_to_pull(motion, rpm, spring))
  claim if self is :flying(under_way) { identical(result, some(under_way)) }

  if self is :flying(under_way) { return under_way }
  if not contact.is_lost(motion, rpm, spring) { return none }

  // Only a marked step throws the follower, but the flight dates from the moment that the pull
  // began, or from the landing if that's later. It keeps the velocity that the cam had then.
  landed = if self is :landing(share) { share } else { 0.0 }
  thrown = first_moment(landed, share => {
    spot = motion.approach.at(share)
    spot.acceleration < spring_acceleration(spot.height, rpm, spring)
  })

  spot = motion.approach.at(thrown)
  Flight { height: spot.height, velocity: spot.velocity }.after(1.0 - thrown, rpm, spring)
}

// A flight that has only just begun mustn't land by a float's rounding.
const rounding_allowance = 1e-6

fn Flight.is_inside(self, arc: Arc, share: F64, rpm: Rpm, spring: Stiffness) -> Bool {
  @after(share, rpm, spring).height < arc.at(share).height - rounding_allowance
}

// How fast the follower swings on its spring, in radians a turn.
fn swing_rate(rpm: Rpm, spring: Stiffness) -> F64 {
  radians_a_second = (F64(spring) * 1000.0 / F64(follower_kilograms)).sqrt()
  radians_a_second * 60.0 / F64(rpm)
}

// A mass on a spring swings about the spring's free length. This is the exact solution, so no error
// builds up over a long flight.
pub fn Flight.after(self, steps: F64, rpm: Rpm, spring: Stiffness) -> Flight {
  radians_a_turn = swing_rate(rpm, spring)
  swing = radians_a_turn / F64(steps_a_turn) * steps
  squeeze = @height + F64(preload_squeeze)
  Flight {
    height: squeeze * swing.cos() + @velocity / radians_a_turn * swing.sin() - F64(preload_squeeze),
    velocity: @velocity * swing.cos() - squeeze * radians_a_turn * swing.sin(),
  }
}

// The acceleration of a follower at this height that has only its spring on it.
pub fn spring_acceleration(height: F64, rpm: Rpm, spring: Stiffness) -> F64 {
  -swing_rate(rpm, spring).powi(2) * (height + F64(preload_squeeze))
}

pub fn Flight.acceleration(self, rpm: Rpm, spring: Stiffness) -> F64 {
  spring_acceleration(@height, rpm, spring)
}
