// What the follower really does. It rides the cam until the cam would have to pull, flies on its
// spring alone, and lands without bouncing. Distances are in micrometers, and time is in turns.
import ./cams { Arc, Motion, steps_a_turn }
import ./contact { Rpm, Stiffness, follower_kilograms, preload_squeeze, would_have_to_pull }

// A landing changes the follower's velocity at once, so the page flags it as an impact. It's at the
// first step after the touch, and `share` is how much of the way from the step before was flown.
pub type Follower = riding | flying(Flight) | landing(share: F64)
pub data Flight { height: F64, velocity: F64 }

// Where the follower is at each step, once its bouncing has settled into a pattern that the page
// can play over and over. That's nearly always one turn long, but a flight that outlasts a turn
// makes it several.
pub fn journey(turn: [Motion], rpm: Rpm, spring: Stiffness) -> List<Follower> {
  require turn.size == steps_a_turn

  claim result.size > 0 and result.size % steps_a_turn == 0
  claim is_unbroken(result, turn, rpm, spring)
  claim if not contact.pulls_anywhere(turn, rpm, spring) {
    every follower in result { follower is :riding }
  }

  var path = List<Follower>(), follower = long_run(turn, rpm, spring)
  loop {
    invariant every done, was in path {
      next = if done == path.size - 1 { follower } else { path[done + 1] }
      can_follow(was, next, would_have_to_pull(turn[done % 720], rpm, spring))
    }

    step = path.size % steps_a_turn
    if step == 0 {
      slack = widest_seam(path.size / steps_a_turn)
      for start in 0..path.size by steps_a_turn {
        if path[start].is_like(follower, slack) { return path[start..] }
      }
    }

    path.push(follower)
    follower = follower.advanced(turn[step], turn[(step + 1) % steps_a_turn], rpm, spring)
  }
}

// How far a pattern's end may be from its start. A bounce that won't repeat is allowed more and
// more, so one has to come round.
fn widest_seam(turns: Int) -> F64 { 1.2.powi(max(turns - 32, 0)) }

// Where the follower is as a turn begins, after long running. Some bounces take thousands of turns
// to settle, so every twelve turns this skips ahead.
fn long_run(turn: [Motion], rpm: Rpm, spring: Stiffness) -> Follower {
  require turn.size == steps_a_turn

  claim result is :riding or contact.pulls_anywhere(turn, rpm, spring)

  var follower = Follower.riding
  for _ in 0..8 {
    var starts = List<Follower>()
    for _ in 0..12 {
      starts.push(follower)
      for step, motion in turn {
        follower = follower.advanced(motion, turn[(step + 1) % steps_a_turn], rpm, spring)
      }

      if starts.any(start => start.is_like(follower, 0.001)) { return follower }
    }

    if (starts[4], starts[8], follower) is (:flying(first), :flying(second), :flying(third)) {
      follower = :flying(limit_of(first, second, third))
    }
  }

  follower
}

// Where three flights are heading, if each change goes on being the same share of the one before.
// That's Aitken's method. Flights that aren't closing in on anything are left to go on.
fn limit_of(first: Flight, second: Flight, third: Flight) -> Flight {
  ratio = (third.height - second.height) / (second.height - first.height)
  if not (0.0 < ratio < 1.0) { return third }
  changes_left = ratio / (1.0 - ratio)
  Flight {
    height: third.height + changes_left * (third.height - second.height),
    velocity: third.velocity + changes_left * (third.velocity - second.velocity),
  }
}

// Whether two followers stay within about `slack` of each other. One moves by under 1,000
// micrometers in a step, and swings by over two radians in a turn.
fn Follower.is_like(self, other: Follower, slack: F64) -> Bool {
  claim if result { (self is :riding) == (other is :riding) }
  claim if result { (self is :flying(_)) == (other is :flying(_)) }

  match (self, other) {
    (:riding, :riding) => true
    (:landing(one), :landing(another)) => (one - another).abs() * 1000.0 <= slack
    (:flying(one), :flying(another)) =>
      (one.height - another.height).hypot((one.velocity - another.velocity) / 2.0) <= slack
    else => false
  }
}

// Each step follows from the one before, and the first follows from the last.
pub spec fn is_unbroken(path: [Follower], turn: [Motion], rpm: Int, spring: Int) -> Bool {
  turn.size == 720 and every step, follower in path {
    next = if step == path.size - 1 { 0 } else { step + 1 }
    can_follow(follower, path[next], would_have_to_pull(turn[step % 720], rpm, spring))
  }
}

// A flight can only end in a landing, and a follower on the cam leaves just when it needs a pull.
spec fn can_follow(now: Follower, next: Follower, needs_pull: Bool) -> Bool {
  (next is not :riding) == (now is :flying(_) or needs_pull)
}

fn Follower.advanced(self, motion: Motion, next: Motion, rpm: Rpm, spring: Stiffness) -> Follower {
  claim can_follow(self, result, would_have_to_pull(motion, rpm, spring))

  flight = @flight(motion, rpm, spring) else return :riding
  if not flight.is_inside(next.approach, 1.0, rpm, spring) {
    return :flying(flight.after(1.0, rpm, spring))
  }

  :landing(first_moment(0.0, share => flight.is_inside(next.approach, share, rpm, spring)))
}

// The flight that the follower goes on with from this step, or none if it stays on the cam.
pub fn Follower.flight(self, motion: Motion, rpm: Rpm, spring: Stiffness) -> Flight? {
  claim (result is not none) == (self is :flying(_) or would_have_to_pull(motion, rpm, spring))
  claim if self is :flying(under_way) { identical(result, some(under_way)) }

  if self is :flying(under_way) { return under_way }
  if not contact.is_lost(motion, rpm, spring) { return none }

  // Only a marked step throws the follower, but the flight dates from the moment that the pull
  // began, or from the landing if that's later. It keeps the velocity that the cam had then.
  landed = if self is :landing(share) { share } else { 0.0 }
  thrown = first_moment(landed, share => {
    spot = motion.approach.at(share)
    spot.acceleration < spring_acceleration(spot.height, rpm, spring)
  })

  spot = motion.approach.at(thrown)
  Flight { height: spot.height, velocity: spot.velocity }.after(1.0 - thrown, rpm, spring)
}

// A flight that has only just begun mustn't land by a float's rounding.
const rounding_allowance = 1e-6

fn Flight.is_inside(self, arc: Arc, share: F64, rpm: Rpm, spring: Stiffness) -> Bool {
  @after(share, rpm, spring).height < arc.at(share).height - rounding_allowance
}

// The share of a step, past `from`, at which something starts to hold. It's just after `from` if
// that always holds, and just under 1 if it never does.
fn first_moment(from: F64, holds: fn(F64) -> Bool) -> F64 {
  var early = from, late = 1.0
  for _ in 0..30 {
    middle = (early + late) / 2.0
    if holds(middle) { late = middle } else { early = middle }
  }

  (early + late) / 2.0
}

// How fast the follower swings on its spring, in radians a turn.
fn swing_rate(rpm: Rpm, spring: Stiffness) -> F64 {
  radians_a_second = (F64(spring) * 1000.0 / F64(follower_kilograms)).sqrt()
  radians_a_second * 60.0 / F64(rpm)
}

// A mass on a spring swings about the spring's free length. This is the exact solution, so no error
// builds up over a long flight.
pub fn Flight.after(self, steps: F64, rpm: Rpm, spring: Stiffness) -> Flight {
  radians_a_turn = swing_rate(rpm, spring)
  swing = radians_a_turn / F64(steps_a_turn) * steps
  squeeze = @height + F64(preload_squeeze)
  Flight {
    height: squeeze * swing.cos() + @velocity / radians_a_turn * swing.sin() - F64(preload_squeeze),
    velocity: @velocity * swing.cos() - squeeze * radians_a_turn * swing.sin(),
  }
}

// The acceleration of a follower at this height that has only its spring on it.
pub fn spring_acceleration(height: F64, rpm: Rpm, spring: Stiffness) -> F64 {
  -swing_rate(rpm, spring).powi(2) * (height + F64(preload_squeeze))
}

pub fn Flight.acceleration(self, rpm: Rpm, spring: Stiffness) -> F64 {
  spring_acceleration(@height, rpm, spring)
}
