// What the follower really does. It rides the cam until the cam would have to pull, flies on its
// spring alone, and lands without bouncing. Distances are in micrometers, and time is in turns.
import ./cams { Motion, steps_a_turn }
import ./contact { Rpm, Stiffness, follower_kilograms, preload_squeeze, would_have_to_pull }

// A landing changes the follower's velocity at once, so the page flags it as an impact.
pub type Follower = riding | flying(Flight) | landing
pub data Flight { height: F64, velocity: F64 }

// A lift is rounded to a micrometer, which could make a flight that has only just begun look as if
// it were inside the cam.
const rounding_allowance = 1.0

const most_turns_to_settle = 8

// Where the follower is at each step of a turn. A flight can run on into the next turn, so this is
// the first turn that ends as it began. If the bouncing is too wild to settle, it's the very first
// turn, which at least shows the throw.
pub fn journey(turn: [Motion], rpm: Rpm, spring: Stiffness) -> List<Follower> {
  require not turn.is_empty()

  claim result.size == turn.size
  claim leaves_only_when_pulled(result, turn, rpm, spring)
  claim if repeats(result, turn, rpm, spring) returns is_settled {
    is_unbroken(result, turn, rpm, spring, is_settled)
  }

  claim if not contact.pulls_anywhere(turn, rpm, spring) {
    repeats(result, turn, rpm, spring) and every follower in result { follower is :riding }
  }

  var start = Follower.riding
  for _ in 0..most_turns_to_settle {
    (path, end) = one_turn(start, turn, rpm, spring)
    if end == start { return path }
    start = end
  }

  one_turn(:riding, turn, rpm, spring).0
}

// Whether the next turn would be the same as this one.
pub fn repeats(path: [Follower], turn: [Motion], rpm: Rpm, spring: Stiffness) -> Bool {
  last = turn.size - 1
  path[last].advanced(turn[last], turn[0].lift, rpm, spring) == path[0]
}

// The step before the first is the last, since the page plays the turn over and over.
pub spec fn leaves_only_when_pulled(
  path: [Follower],
  turn: [Motion],
  rpm: Int,
  spring: Int,
) -> Bool {
  path.size == turn.size and every step in 0..path.size {
    before = if step == 0 { path.size - 1 } else { step - 1 }
    path[step] is :riding
      or path[before] is :flying(_)
      or would_have_to_pull(turn[before], rpm, spring)
  }
}

// Each step follows from the one before. The first follows from the last too, unless the bouncing
// never settles, and then the turn starts on the cam.
pub spec fn is_unbroken(
  path: [Follower],
  turn: [Motion],
  rpm: Int,
  spring: Int,
  is_settled: Bool,
) -> Bool {
  path.size == turn.size and every step in 0..path.size {
    before = if step == 0 { path.size - 1 } else { step - 1 }
    if step > 0 or is_settled {
      can_follow(path[before], path[step], would_have_to_pull(turn[before], rpm, spring))
    } else {
      path[step] is :riding
    }
  }
}

// A flight can only end in a landing, and a follower on the cam leaves just when it needs a pull.
spec fn can_follow(now: Follower, next: Follower, needs_pull: Bool) -> Bool {
  (next is not :riding) == (now is :flying(_) or needs_pull)
}

// Returns the follower at each step, and at the start of the next turn.
fn one_turn(
  start: Follower,
  turn: [Motion],
  rpm: Rpm,
  spring: Stiffness,
) -> (List<Follower>, Follower) {
  spec last = turn.size - 1
  claim result.0.size == turn.size
  claim every step in 1..turn.size {
    can_follow(result.0[step - 1], result.0[step], would_have_to_pull(turn[step - 1], rpm, spring))
  }

  claim if last >= 0 {
    identical(result.0[0], start)
      and identical(result.1, result.0[last].advanced(turn[last], turn[0].lift, rpm, spring))
  }

  var path = List<Follower>(), follower = start
  for step, motion in turn {
    invariant identical(if step == 0 { follower } else { path[0] }, start)

    path.push(follower)
    follower = follower.advanced(motion, turn[(step + 1) % turn.size].lift, rpm, spring)
  }

  (path, follower)
}

fn Follower.advanced(
  self,
  motion: Motion,
  next_lift: Int,
  rpm: Rpm,
  spring: Stiffness,
) -> Follower {
  claim can_follow(self, result, would_have_to_pull(motion, rpm, spring))

  flight = match self {
    :flying(under_way) => under_way
    else => {
      if not contact.is_lost(motion, rpm, spring) { return :riding }
      Flight { height: F64(motion.lift), velocity: F64(motion.velocity.before) }
    }
  }

  next = flight.after_a_step(rpm, spring)
  if next.height < F64(next_lift) - rounding_allowance { :landing } else { :flying(next) }
}

// A mass on a spring swings about the spring's free length. This is the exact solution, so no error
// builds up over a long flight.
fn Flight.after_a_step(self, rpm: Rpm, spring: Stiffness) -> Flight {
  radians_a_second = (F64(spring) * 1000.0 / F64(follower_kilograms)).sqrt()
  radians_a_turn = radians_a_second * 60.0 / F64(rpm)
  swing = radians_a_turn / F64(steps_a_turn)
  squeeze = @height + F64(preload_squeeze)
  Flight {
    height: squeeze * swing.cos() + @velocity / radians_a_turn * swing.sin() - F64(preload_squeeze),
    velocity: @velocity * swing.cos() - squeeze * radians_a_turn * swing.sin(),
  }
}

// How far the follower is above a cam that's at this lift.
pub fn Follower.gap(self, lift: Int) -> F64 {
  if self is :flying(flight) { max(flight.height - F64(lift), 0.0) } else { 0.0 }
}
