// The pattern that a follower's bouncing settles into. Distances are in micrometers.
//
// It takes two searches, and neither could do the other's job. `long_run` gets to the pattern,
// which can be thousands of turns away. It does that by skipping ahead, so its turns can't be
// played, and it may give up. `journey` goes on from there with no skips, and keeps every step. It
// finds a pattern of any length, and always ends.
import ./cams { Motion, steps_a_turn }
import ./contact { Rpm, Stiffness, would_have_to_pull }
import ./flights { Flight }
import ./followers { Follower, can_follow, fits }

// Where the follower is at each step, once its bouncing has settled into a pattern that the page
// can play over and over. That's nearly always one turn long, but a flight that outlasts a turn
// makes it several.
pub fn journey(turn: [Motion], rpm: Rpm, spring: Stiffness) -> List<Follower> {
  require turn.size == steps_a_turn

  claim result.size > 0 and result.size % steps_a_turn == 0
  claim is_unbroken(result, turn, rpm, spring)
  claim if not contact.pulls_anywhere(turn, rpm, spring) {
    every follower in result { follower is :riding }
  }

  var path = List<Follower>(), follower = long_run(turn, rpm, spring)
  loop {
    invariant fits(follower, turn[path.size % 720], rpm, spring)
    invariant every done, was in path { fits(was, turn[done % 720], rpm, spring) }
    invariant every done, was in path {
      next = if done == path.size - 1 { follower } else { path[done + 1] }
      can_follow(was, next, would_have_to_pull(turn[done % 720], rpm, spring))
    }

    step = path.size % steps_a_turn
    if step == 0 {
      slack = widest_seam(path.size / steps_a_turn)
      for start in 0..path.size by steps_a_turn {
        if are_alike(path[start], follower, slack) { return path[start..] }
      }
    }

    path.push(follower)
    follower = follower.advanced(turn[(step + 1) % steps_a_turn], rpm, spring)
  }
}

// The page shows nothing finer than a micrometer, so a seam of that size can't be seen.
const unseen_seam = 1.0

// The longest patterns that have been found have about 20 turns, and this leaves room to spare.
const patient_turns = 32

// Any growth would end the search. This is slow enough to find a narrow seam first, and passes the
// highest throw in 70 turns.
const seam_growth = 1.2

// How far a pattern's end may be from its start, once this many turns have been tried. A bounce
// that won't repeat is allowed more and more, so one has to come round.
fn widest_seam(turns: Int) -> F64 {
  unseen_seam * seam_growth.powi(max(turns - patient_turns, 0))
}

// A skip goes by three samples that are this many turns apart. Most patterns have one, two or four
// turns, so the samples all come from the same place in them.
const sample_gap = 4

// The first gap is left for the last skip's disturbance to fade, and a sample ends each gap.
const turns_a_round = 3 * sample_gap

// This bounds the wait after a slider moves. Of 200,000 fast machines with the softest spring, 96%
// settled in the first round, and all but 11 by the eighth.
const most_rounds = 8

// A slow bounce can change by under a micrometer a turn while it still has a tenth of a millimeter
// to go. So a follower has only settled when it repeats far more closely than a seam has to.
const settled_slack = 0.001

// Where the follower is as a turn begins, after long running. Each round runs some turns, and then
// skips to where they were heading.
fn long_run(turn: [Motion], rpm: Rpm, spring: Stiffness) -> Follower {
  require turn.size == steps_a_turn

  claim result is :riding or contact.pulls_anywhere(turn, rpm, spring)
  claim fits(result, turn[0], rpm, spring)

  var follower = followers.ridden_to(turn[0], rpm, spring)
  for _ in 0..most_rounds {
    var starts = List<Follower>()
    for _ in 0..turns_a_round {
      starts.push(follower)
      for step in 0..steps_a_turn {
        follower = follower.advanced(turn[(step + 1) % steps_a_turn], rpm, spring)
      }

      if starts.any(start => are_alike(start, follower, settled_slack)) { return follower }
    }

    samples = (starts[sample_gap], starts[2 * sample_gap], follower)
    if samples is (:flying(first), :flying(second), :flying(third)) {
      follower = :flying(limit_of(first, second, third))
    }
  }

  follower
}

// Where three flights are heading, if each change goes on being the same share of the one before.
// That's Aitken's method. Flights that aren't closing in on anything are left to go on.
fn limit_of(first: Flight, second: Flight, third: Flight) -> Flight {
  ratio = (third.height - second.height) / (second.height - first.height)
  if not (0.0 < ratio < 1.0) { return third }
  changes_left = ratio / (1.0 - ratio)
  Flight {
    height: third.height + changes_left * (third.height - second.height),
    velocity: third.velocity + changes_left * (third.velocity - second.velocity),
  }
}

// No follower moves by this much in a step, so it turns a share of a step into a distance.
const longest_stride = 1000.0

// Every spring swings by more radians than this in a turn, so it turns a velocity into a distance.
const slowest_swing = 2.0

// Whether two followers at the same step stay within about `slack` of each other.
fn are_alike(follower: Follower, other: Follower, slack: F64) -> Bool {
  claim if result {
    (follower is :riding | :hopping(_) | :leaving(_))
      == (other is :riding | :hopping(_) | :leaving(_))
  }

  claim if result { (follower is :flying(_)) == (other is :flying(_)) }

  match (follower, other) {
    (:riding, :riding) | (:hopping(_), :hopping(_)) | (:leaving(_), :leaving(_)) => true
    (:landed(one), :landed(another)) | (:thrown_again(one, _), :thrown_again(another, _)) =>
      (one - another).abs() * longest_stride <= slack
    (:flying(one), :flying(another)) => (one.height - another.height).hypot(
      (one.velocity - another.velocity) / slowest_swing
    ) <= slack
    else => false
  }
}

// Each follower fits its step and follows from the one before, and the first follows from the last.
pub spec fn is_unbroken(path: [Follower], turn: [Motion], rpm: Rpm, spring: Stiffness) -> Bool {
  turn.size == 720 and every step, follower in path {
    next = if step == path.size - 1 { 0 } else { step + 1 }
    fits(follower, turn[step % 720], rpm, spring)
      and can_follow(follower, path[next], would_have_to_pull(turn[step % 720], rpm, spring))
  }
}
