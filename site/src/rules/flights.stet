// What the follower really does. It rides the cam until the cam would have to pull, flies on its
// spring alone, and lands without bouncing. Distances are in micrometers, and time is in turns.
import ./cams { Motion, steps_a_turn }
import ./contact { Rpm, Stiffness, follower_kilograms, preload_squeeze, would_have_to_pull }

// A landing changes the follower's velocity at once, so the page flags it as an impact.
pub type Follower = riding | flying(Flight) | landing
pub data Flight { height: F64, velocity: F64 }

// A lift is rounded to a micrometer, which could make a flight that has only just begun look as if
// it were inside the cam.
const rounding_allowance = 1.0

// Where the follower is at each step, once its bouncing has settled into a pattern that the page
// can play over and over. That's nearly always one turn long, but a flight that outlasts a turn
// makes it several.
pub fn journey(turn: [Motion], rpm: Rpm, spring: Stiffness) -> List<Follower> {
  require turn.size == steps_a_turn

  claim result.size > 0 and result.size % steps_a_turn == 0
  claim is_unbroken(result, turn, rpm, spring)
  claim if not contact.pulls_anywhere(turn, rpm, spring) {
    every follower in result { follower is :riding }
  }

  // A landing leaves the follower with nothing but its step, so a pattern has to come round.
  var path = List<Follower>(), follower = Follower.riding
  loop {
    invariant every done, was in path {
      next = if done == path.size - 1 { follower } else { path[done + 1] }
      can_follow(was, next, would_have_to_pull(turn[done % 720], rpm, spring))
    }

    step = path.size % steps_a_turn
    if step == 0 {
      for start in 0..path.size by steps_a_turn {
        if path[start] == follower { return path[start..] }
      }
    }

    path.push(follower)
    follower = follower.advanced(turn[step], turn[(step + 1) % steps_a_turn].lift, rpm, spring)
  }
}

// Each step follows from the one before, and the first follows from the last.
pub spec fn is_unbroken(path: [Follower], turn: [Motion], rpm: Int, spring: Int) -> Bool {
  turn.size == 720 and every step, follower in path {
    next = if step == path.size - 1 { 0 } else { step + 1 }
    can_follow(follower, path[next], would_have_to_pull(turn[step % 720], rpm, spring))
  }
}

// A flight can only end in a landing, and a follower on the cam leaves just when it needs a pull.
spec fn can_follow(now: Follower, next: Follower, needs_pull: Bool) -> Bool {
  (next is not :riding) == (now is :flying(_) or needs_pull)
}

fn Follower.advanced(
  self,
  motion: Motion,
  next_lift: Int,
  rpm: Rpm,
  spring: Stiffness,
) -> Follower {
  claim can_follow(self, result, would_have_to_pull(motion, rpm, spring))

  flight = match self {
    :flying(under_way) => under_way
    else => {
      if not contact.is_lost(motion, rpm, spring) { return :riding }
      Flight.thrown_by(motion)
    }
  }

  next = flight.after(1.0, rpm, spring)
  if next.height < F64(next_lift) - rounding_allowance { :landing } else { :flying(next) }
}

// A follower that leaves the cam keeps the velocity that it came with.
pub fn Flight.thrown_by(motion: Motion) -> Flight {
  Flight { height: F64(motion.lift), velocity: F64(motion.velocity.before) }
}

// How fast the follower swings on its spring, in radians a turn.
fn swing_rate(rpm: Rpm, spring: Stiffness) -> F64 {
  radians_a_second = (F64(spring) * 1000.0 / F64(follower_kilograms)).sqrt()
  radians_a_second * 60.0 / F64(rpm)
}

// A mass on a spring swings about the spring's free length. This is the exact solution, so no error
// builds up over a long flight.
pub fn Flight.after(self, steps: F64, rpm: Rpm, spring: Stiffness) -> Flight {
  radians_a_turn = swing_rate(rpm, spring)
  swing = radians_a_turn / F64(steps_a_turn) * steps
  squeeze = @height + F64(preload_squeeze)
  Flight {
    height: squeeze * swing.cos() + @velocity / radians_a_turn * swing.sin() - F64(preload_squeeze),
    velocity: @velocity * swing.cos() - squeeze * radians_a_turn * swing.sin(),
  }
}

pub fn Flight.acceleration(self, rpm: Rpm, spring: Stiffness) -> F64 {
  -swing_rate(rpm, spring).powi(2) * (@height + F64(preload_squeeze))
}

// How far the follower is above a cam that's at this lift.
pub fn Follower.gap(self, lift: Int) -> F64 {
  if self is :flying(flight) { max(flight.height - F64(lift), 0.0) } else { 0.0 }
}
