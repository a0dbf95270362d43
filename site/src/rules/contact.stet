// The force between the cam and its follower, and where that contact fails. Forces are whole
// micronewtons, and a positive one is a push.
import ./cams { Direction, Motion, Peak, Sides }

pub const follower_kilograms = 2

// How far the spring is already squeezed when the follower is at rest, in micrometers.
pub const preload_squeeze = 10_000

pub const top_speed = 800
pub const softest_spring = 2
pub const usual_spring = 4
pub const stiffest_spring = 24

pub type Rpm = Int where 1 <= it <= top_speed

// In newtons a millimeter.
pub type Stiffness = Int where softest_spring <= it <= stiffest_spring

pub type Force = finite(Sides) | impact(Direction)

// The brief's rule, in the terms of a physics book: the cam would have to pull if the follower has
// to lose velocity at once, or if its mass times its deceleration is more than the spring gives.
pub spec fn would_have_to_pull(motion: Motion, rpm: Int, spring: Int) -> Bool {
  match motion.acceleration {
    :impact(_) => motion.velocity.after < motion.velocity.before
    :finite(sides) => {
      deceleration = -min(sides.before, sides.after)
      2 * deceleration * rpm * rpm > 60 * 60 * 1000 * spring * (10_000 + motion.lift)
    }
  }
}

// Stiffness × squeeze + mass × acceleration, rounded down to a micronewton.
spec fn load(lift: Int, acceleration: Int, rpm: Int, spring: Int) -> Int {
  (3600 * 1000 * spring * (10_000 + lift) + 2 * acceleration * rpm * rpm).floor_div(3600)
}

pub spec fn pushes_just_after(motion: Motion, rpm: Int, spring: Int) -> Bool {
  motion.acceleration is :finite(sides) and load(motion.lift, sides.after, rpm, spring) >= 0
}

// A step's load on whichever side it's greater, or none at an impact.
pub spec fn greater_load(motion: Motion, rpm: Int, spring: Int) -> Int? {
  :finite(sides) = motion.acceleration else return none
  max(load(motion.lift, sides.before, rpm, spring), load(motion.lift, sides.after, rpm, spring))
}

pub fn spring_force(lift: Int, spring: Stiffness) -> Int {
  spring * (preload_squeeze + lift) * 1000
}

// The force that the cam would need to keep the follower on its outline.
pub fn force(motion: Motion, rpm: Rpm, spring: Stiffness) -> Force {
  claim match result {
    :impact(direction) => motion.acceleration == :impact(direction)
    :finite(felt) => motion.acceleration is :finite(sides)
      and felt.before == load(motion.lift, sides.before, rpm, spring)
      and felt.after == load(motion.lift, sides.after, rpm, spring)
  }

  match motion.acceleration {
    :impact(direction) => :impact(direction)
    :finite(sides) => {
      squeeze = spring_force(motion.lift, spring)
      before = squeeze + inertia(sides.before, rpm)
      :finite(Sides { before, after: squeeze + inertia(sides.after, rpm) })
    }
  }
}

// Rounding down keeps even the slightest pull below zero.
fn inertia(acceleration: Int, rpm: Rpm) -> Int {
  (follower_kilograms * acceleration * rpm * rpm).floor_div(60 * 60)
}

pub fn is_lost(motion: Motion, rpm: Rpm, spring: Stiffness) -> Bool {
  claim result == would_have_to_pull(motion, rpm, spring)

  match force(motion, rpm, spring) {
    :finite(sides) => sides.before < 0 or sides.after < 0
    :impact(direction) => direction == :downward
  }
}

// The steps from `first` to `last`, including both.
pub data Span { first: Int, last: Int }

// The stretches of a turn that the page marks as a loss of contact.
pub fn lost_spans(turn: [Motion], rpm: Rpm, spring: Stiffness) -> List<Span> {
  claim every span in result { 0 <= span.first <= span.last < turn.size }
  claim every step in 0..turn.size {
    covers(result, step) == would_have_to_pull(turn[step], rpm, spring)
  }

  claim result.is_empty() == not pulls_anywhere(turn, rpm, spring)

  spans = runs(turn.map(motion => is_lost(motion, rpm, spring)))
  prove spans.is_empty() or covers(spans, spans[0].first)
  spans
}

pub spec fn covers(spans: [Span], step: Int) -> Bool {
  any span in spans { span.first <= step <= span.last }
}

fn runs(flags: [Bool]) -> List<Span> {
  claim every span in result { 0 <= span.first <= span.last < flags.size }
  claim every step in 0..flags.size { covers(result, step) == flags[step] }

  var spans = List<Span>(), first = 0
  for step, flag in flags {
    // The spans are right up to `first`, where the run that's still open began.
    invariant 0 <= first <= step and (first == step or step < flags.size and flags[step])
    invariant every open in first..step { flags[open] }
    invariant every span in spans { 0 <= span.first <= span.last < first }
    invariant every done in 0..first { covers(spans, done) == flags[done] }

    if not flag {
      first = step + 1
    } else if step + 1 == flags.size or not flags[step + 1] {
      spans.push(Span { first, last: step })
      first = step + 1
    }
  }

  spans
}

pub spec fn pulls_anywhere(turn: [Motion], rpm: Int, spring: Int) -> Bool {
  any motion in turn { would_have_to_pull(motion, rpm, spring) }
}

// The lowest speed at which contact fails, or none if it holds at the machine's top speed.
pub fn jump_speed(turn: [Motion], spring: Stiffness) -> Rpm? {
  claim every rpm in 1..=top_speed {
    pulls_anywhere(turn, rpm, spring) == (result is some(lowest) and rpm >= lowest)
  }

  var holds_at = 0, fails_at = top_speed + 1
  while fails_at - holds_at > 1 {
    middle = (holds_at + fails_at) / 2
    if turn.any(motion => is_lost(motion, middle, spring)) {
      fails_at = middle
    } else {
      holds_at = middle
    }
  }

  Rpm.of(fails_at)
}

// Neither of the essay's two easy cures can make things worse.
pub proof fn slower_or_stiffer_is_safe(
  motion: Motion,
  fast: Rpm,
  slow: Rpm,
  soft: Stiffness,
  stiff: Stiffness,
) {
  require slow <= fast, soft <= stiff

  claim if would_have_to_pull(motion, slow, stiff) { would_have_to_pull(motion, fast, soft) }
}

// A designer is never sent looking for a fault where the follower is still or being driven upward.
pub proof fn only_slowing_loses_contact(motion: Motion, rpm: Rpm, spring: Stiffness) {
  claim if motion.acceleration is :finite(sides) and sides.before >= 0 and sides.after >= 0 {
    not would_have_to_pull(motion, rpm, spring)
  }
}

// The hardest that the cam is pressed. A follower that's thrown has to land, so that's an impact
// too.
pub fn peak_load(turn: [Motion], rpm: Rpm, spring: Stiffness) -> Peak {
  spec has_corner = any motion in turn { motion.velocity.before != motion.velocity.after }
  claim (result == :impact) == (has_corner or pulls_anywhere(turn, rpm, spring))
  claim if result is :finite(most) {
    every motion in turn {
      greater_load(motion, rpm, spring) is some(felt) and felt <= most
    }
  }

  // The peak is a load that the cam really feels.
  claim if result is :finite(most) and not turn.is_empty() {
    any motion in turn { greater_load(motion, rpm, spring) == most }
  }

  var peak = 0
  for step, motion in turn {
    invariant if step == 0 {
      peak == 0
    } else {
      any done in 0..step { greater_load(turn[done], rpm, spring) == peak }
    }

    if is_lost(motion, rpm, spring) { return :impact }
    :finite(sides) = force(motion, rpm, spring) else return :impact
    peak = max(peak, max(sides.before, sides.after))
  }

  :finite(peak)
}
