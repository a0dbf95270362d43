// A cam with its spring, at one speed, and all that the figures show about it.
import ./cams { Cam, Direction, Impact, Micrometers, Motion, Peak, Step }
import ./contact { Rpm, Span, Stiffness }
import ./followers { Follower }
import ./settling

pub type Machine {
  pub readonly cam: Cam,
  pub readonly rpm: Rpm,
  pub readonly spring: Stiffness,
  pub readonly turn: List<Motion>,
  pub readonly lost: List<Span>,
  // This is a whole number of turns, and the methods that take a step count along it.
  pub readonly journey: List<Follower>,
}
  claim @turn.size == cams.steps_a_turn and @journey.size > 0 and @journey.size % 720 == 0
  // Nothing is ever left over from another cam, speed or spring.
  claim @turn == @cam.turn()
  claim identical(@journey, settling.journey(@turn, @rpm, @spring))
  claim every span in @lost { 0 <= span.first <= span.last < @turn.size }
  claim every step in 0..@turn.size {
    contact.covers(@lost, step) == contact.would_have_to_pull(@turn[step], @rpm, @spring)
  }
  claim @lost.is_empty() == not contact.pulls_anywhere(@turn, @rpm, @spring)
  claim settling.is_unbroken(@journey, @turn, @rpm, @spring)

pub fn Machine.new(cam: Cam, rpm: Rpm, spring: Stiffness) -> Machine {
  claim result.cam == cam and result.rpm == rpm and result.spring == spring

  turn = cam.turn()
  lost = contact.lost_spans(turn, rpm, spring)
  journey = settling.journey(turn, rpm, spring)
  Machine { cam, rpm, spring, turn, lost, journey }
}

pub fn Machine.peak_load(self) -> Peak {
  spec has_corner = any motion in @turn { motion.acceleration is :impact(_) }
  claim (result == :impact) == (has_corner or not @lost.is_empty())
  claim if result is :finite(most) {
    (any motion in @turn { contact.greater_load(motion, @rpm, @spring) == most })
      and every motion in @turn {
        contact.greater_load(motion, @rpm, @spring) is some(felt) and felt <= most
      }
  }

  contact.peak_load(@turn, @rpm, @spring)
}

pub fn Machine.turns(self) -> Int {
  claim 720 * result == @journey.size

  @journey.size / cams.steps_a_turn
}

pub fn Machine.motion(self, step: Int) -> Motion { @turn[step % cams.steps_a_turn] }

pub fn Machine.gap(self, step: Int) -> Micrometers {
  // No air is ever shown under the follower of a machine that has no marks.
  claim if @lost.is_empty() or @journey[step] is :riding | :hopping(_) | :leaving(_) {
    result == 0.0
  }

  // Nor under one that has landed, unless a mark has thrown it again.
  claim if @journey[step] is :landed(_) | :thrown_again(..)
      and not contact.covers(@lost, step % 720) {
    result == 0.0
  }

  // And a follower that's clear of the cam is never drawn on it.
  claim if @journey[step] is :flying(flight) and flight.height > F64(@turn[step % 720].lift) {
    result == flight.height - F64(@turn[step % 720].lift)
  }

  flight = @journey[step].flight_at_step() else return 0.0
  max(flight.height - F64(@motion(step).lift), 0.0)
}

pub fn Machine.follower_height(self, step: Int) -> Micrometers {
  F64(@motion(step).lift) + @gap(step)
}

pub fn Machine.widest_gap(self) -> Micrometers {
  List.filled_by(@journey.size, step => @gap(step)).max() else 0.0
}

// The brief's rule, for the follower itself: its velocity changes at once when it lands, and when
// it's on the cam at a corner. A corner that it flies over does nothing to it.
pub spec fn Machine.is_jolted(self, step: Int, direction: Direction) -> Bool {
  velocity = @turn[step % 720].velocity
  has_landed = @journey[step] is :landed(_) | :thrown_again(..)
  has_touched_cam = @journey[step] is not :flying(_)
  match direction {
    :upward => has_landed or (has_touched_cam and velocity.after > velocity.before)
    :downward => has_touched_cam and velocity.after < velocity.before
  }
}

pub fn Machine.is_struck(self, step: Int) -> Bool {
  claim result == (@is_jolted(step, :upward) or @is_jolted(step, :downward))

  follower = @journey[step]
  if follower.landing() is not none { return true }
  follower.flight_at_step() is none and @motion(step).acceleration is :impact(_)
}

// The impacts in a journey. A landing on a ramp's top corner is two, since the follower is caught
// and at once let go again.
pub fn Machine.blows(self) -> List<Impact> {
  claim every blow in result {
    0 <= blow.step < @journey.size and @is_jolted(blow.step, blow.direction)
  }

  claim every step in 0..@journey.size {
    every direction: Direction {
      if @is_jolted(step, direction) { result.has(Impact { step, direction }) }
    }
  }

  var found = List<Impact>()
  for step, follower in @journey {
    if not @is_struck(step) { continue }
    is_let_go = @motion(step).acceleration == :impact(:downward)
    if follower.landing() is not none or not is_let_go {
      found.push(Impact { step, direction: :upward })
    }

    if is_let_go { found.push(Impact { step, direction: :downward }) }
  }

  found
}

// How long ago the latest blow was, if that's fewer than `limit` steps.
pub fn Machine.steps_since_blow(self, step: Int, limit: Step) -> Int? {
  claim if result is some(age) {
    0 <= age < limit and @is_struck((step - age).floor_mod(@journey.size))
  }

  claim every age in 0..(result else limit) {
    not @is_struck((step - age).floor_mod(@journey.size))
  }

  for age in 0..limit {
    if @is_struck((step - age).floor_mod(@journey.size)) { return age }
  }

  none
}

// A follower never comes down unnoticed, even as the page starts the journey over.
pub proof fn no_quiet_landing(machine: Machine, step: Int) {
  require 0 <= step < machine.journey.size

  spec next = if step == machine.journey.size - 1 { 0 } else { step + 1 }
  claim if machine.journey[step] is :flying(_) {
    machine.journey[next] is :flying(_) or machine.is_struck(next)
  }
}

// A machine that's being hammered is never given a load that its bearings might seem to stand.
pub proof fn no_peak_load_when_struck(machine: Machine, step: Int) {
  require 0 <= step < machine.journey.size

  claim if machine.is_struck(step) { machine.peak_load() == :impact }
}

// The page says "any speed" of a ramp without working it out.
pub proof fn ramp_always_jumps(machine: Machine) {
  claim if machine.cam.law == :ramp { contact.covers(machine.lost, 2 * machine.cam.timing.rise) }
}
