// What the follower is doing at a step, and how it gets to the next. It rides the cam until the cam
// would have to pull, flies on its spring alone, and lands without bouncing.
//
// Throws and landings come between the steps, so "is it in the air?" depends on when is meant. Each
// column here is a method below.
//
//                 came by air   in the air    in the air    flies on toward
//                 to this step  at the step   just after    the next step
//   riding        no            no            no            no
//   hopping       no            no            no            yes
//   leaving       no            no            yes           yes
//   flying        yes           yes           yes           yes
//   landed        yes           no            no            no
//   thrown_again  yes           yes           yes           yes
import ./cams { Motion }
import ./contact { Rpm, Stiffness, would_have_to_pull }
import ./flights { Flight }

// A Flight has the follower's height and velocity at this step. A `share` is how much of the way
// from the step before was flown.
pub type Follower =
  // It's on the cam, and the step needs no pull.
  | riding
  // The step needs a pull just before it, but the cam pushes again just after. The follower keeps
  // the cam's numbers there, and makes a hop that's too small to see.
  | hopping(Flight)
  // The step needs a pull just after it. The flight dates from when that began, up to a step ago,
  // but the follower counts as on the cam until the step has passed.
  | leaving(Flight)
  // It hasn't touched the cam since the step before.
  | flying(Flight)
  // It came down since the step before, and stays down.
  | landed(share: F64)
  // It came down since the step before, where the cam needs a pull, and is off again already.
  | thrown_again(share: F64, flight: Flight)

pub fn Follower.came_by_air(self) -> Bool { self is :flying(_) | :landed(_) | :thrown_again(..) }

// The flight that puts air under the follower at this step.
pub fn Follower.flight_at_step(self) -> Flight? {
  match self {
    :flying(flight) | :thrown_again(_, flight) => flight
    :riding | :hopping(_) | :leaving(_) | :landed(_) => none
  }
}

// The flight that it's on just after this step, if the cam isn't pushing it then.
pub fn Follower.flight_just_after(self) -> Flight? {
  match self {
    :leaving(flight) | :flying(flight) | :thrown_again(_, flight) => flight
    :riding | :hopping(_) | :landed(_) => none
  }
}

// The flight that takes it toward the next step, or none if it rides all the way there.
pub fn Follower.onward_flight(self) -> Flight? {
  claim if self is :flying(under_way) { identical(result, some(under_way)) }

  match self {
    :hopping(flight) | :leaving(flight) | :flying(flight) | :thrown_again(_, flight) => flight
    :riding | :landed(_) => none
  }
}

// The share of the way from the step before at which it came down, if it did. That changes its
// velocity at once, so the page flags this step as an impact.
pub fn Follower.landing(self) -> F64? {
  match self {
    :landed(share) | :thrown_again(share, _) => share
    :riding | :hopping(_) | :leaving(_) | :flying(_) => none
  }
}

// A follower that touches the cam is thrown just when its step needs a pull.
pub spec fn fits(follower: Follower, motion: Motion, rpm: Rpm, spring: Stiffness) -> Bool {
  needs_pull = would_have_to_pull(motion, rpm, spring)
  match follower {
    :flying(_) => true
    :riding | :landed(_) => not needs_pull
    :leaving(_) | :thrown_again(..) => needs_pull
    :hopping(_) => needs_pull and contact.pushes_just_after(motion, rpm, spring)
  }
}

// A flight can only end in a landing, and a follower on the cam leaves just when it needs a pull.
pub spec fn can_follow(now: Follower, next: Follower, needs_pull: Bool) -> Bool {
  (next is :flying(_) | :landed(_) | :thrown_again(..)) == (now is :flying(_) or needs_pull)
}

// The follower at a step that it has ridden up to.
pub fn ridden_to(motion: Motion, rpm: Rpm, spring: Stiffness) -> Follower {
  claim result is :riding | :hopping(_) | :leaving(_) and fits(result, motion, rpm, spring)

  if not contact.is_lost(motion, rpm, spring) { return :riding }
  flight = Flight.thrown_from(motion.approach, 0.0, rpm, spring)
  is_pushed = contact.force(motion, rpm, spring) is :finite(felt) and felt.after >= 0
  if is_pushed { :hopping(flight) } else { :leaving(flight) }
}

// The follower one step later, where the cam's motion is `next`.
pub fn Follower.advanced(self, next: Motion, rpm: Rpm, spring: Stiffness) -> Follower {
  claim fits(result, next, rpm, spring)
  claim every motion: Motion {
    if fits(self, motion, rpm, spring) {
      can_follow(self, result, would_have_to_pull(motion, rpm, spring))
    }
  }

  flight = @onward_flight() else return ridden_to(next, rpm, spring)
  ahead = flight.after(1.0, rpm, spring)
  if not ahead.is_inside(next.approach.at(1.0)) { return :flying(ahead) }

  share = flight.landing_on(next.approach, rpm, spring)
  if not contact.is_lost(next, rpm, spring) { return :landed(share) }
  :thrown_again(share, Flight.thrown_from(next.approach, share, rpm, spring))
}
