// The springy lever between the follower and the sealing jaw. The jaw is too light to push back, so
// a machine is only read here. Distances are in micrometers, and time is in turns.
import math { tau }
import ./cams { Micrometers, full_lift, steps_a_degree, steps_a_turn }
import ./legs { Crossing, Leg, step_time }
import ./machines { Machine }

pub const softest_lever = 30
pub const usual_lever = 65
pub const stiffest_lever = 120

// A lever is known by how fast it rings, in cycles a second.
pub type Hertz = Int where softest_lever <= it <= stiffest_lever

// As a share of critical damping.
const damping = 0.05

pub type Jaw {
  pub readonly machine: Machine,
  // The jaw's height minus the follower's at each step of the journey, after long running.
  pub readonly flex: List<Micrometers>,
}
  claim @flex.size == @machine.journey.size

pub fn Jaw.new(machine: Machine, hertz: Hertz) -> Jaw {
  // The lever never changes the follower.
  claim identical(result.machine, machine)

  lever = Lever { rate: tau * F64(hertz) * 60.0 / F64(machine.rpm) }
  crossings = List.filled_by(machine.journey.size, step => legs.crossing(machine, step))
  var flex = List<F64>(), swing = lever.settled(crossings)
  for crossing in crossings {
    flex.push(swing.flex)
    swing = lever.crossed(swing, crossing)
  }

  Jaw { machine, flex }
}

// This is rounded to the micrometer that the page shows, so an order goes by what's shown.
pub fn Jaw.height(self, step: Int) -> Int {
  height = @machine.follower_height(step) + @flex[step]
  height.round().to_int() else panic("a jaw's height is no number")
}

// A step of any turn's hold, including both of its ends.
pub spec fn Jaw.is_sealing(self, step: Int) -> Bool {
  timing = @machine.cam.timing
  0 <= step < @machine.journey.size
    and 2 * timing.rise <= step % 720 <= 2 * (timing.rise + timing.hold)
}

// The jaw's greatest distance from the seal line in the hold, or none if there's no hold.
pub fn Jaw.shake(self) -> Int? {
  claim (result is none) == (@machine.cam.timing.hold == 0)

  // The shake is one that the jaw really has, and no step of the hold has more.
  claim if result is some(most) {
    any step in 0..@flex.size { @is_sealing(step) and (@height(step) - 20_000).abs() == most }
  }

  claim if result is some(most) {
    every step in 0..@flex.size {
      if @is_sealing(step) { 20_000 - most <= @height(step) <= 20_000 + most }
    }
  }

  timing = @machine.cam.timing
  if timing.hold == 0 { return none }
  (first, last) = (timing.start(:hold) * steps_a_degree, timing.end(:hold) * steps_a_degree)
  var most = (@height(first) - full_lift).abs()
  for step in 0..@flex.size {
    if first <= step % steps_a_turn <= last { most = max(most, (@height(step) - full_lift).abs()) }
  }

  most
}

// The jaw's acceleration is -(rate² × flex + 2 × damping × rate × the flex's velocity), where
// `rate` is in radians a turn.
data Lever { rate: F64 }

// A lever's flex, and how fast that's changing.
data Swing { flex: F64, velocity: F64 }

// The swing that a whole journey brings back to itself, which is what long running comes to. A
// journey ends with the swing that it would leave in a still lever, plus what remains of the one
// that it began with. That makes two linear equations.
fn Lever.settled(self, crossings: [Crossing]) -> Swing {
  var left = Swing { flex: 0.0, velocity: 0.0 }
  for crossing in crossings { left = @crossed(left, crossing) }

  time = F64(crossings.size) * step_time
  bent = @faded(Swing { flex: 1.0, velocity: 0.0 }, time)
  flicked = @faded(Swing { flex: 0.0, velocity: 1.0 }, time)
  determinant = (1.0 - bent.flex) * (1.0 - flicked.velocity) - flicked.flex * bent.velocity
  Swing {
    flex: ((1.0 - flicked.velocity) * left.flex + flicked.flex * left.velocity) / determinant,
    velocity: (bent.velocity * left.flex + (1.0 - bent.flex) * left.velocity) / determinant,
  }
}

fn Lever.crossed(self, swing: Swing, crossing: Crossing) -> Swing {
  next = @driven(swing, crossing.first)
  if crossing.after_landing is some(leg) { @driven(next, leg) } else { next }
}

// The lever lags by just enough to pull the jaw along, and rings about that lag. The jaw's velocity
// doesn't change at a jolt, so the flex takes all of it.
fn Lever.driven(self, swing: Swing, leg: Leg) -> Swing {
  (from, to) = (@lag(leg, 0.0), @lag(leg, leg.time))
  ringing = @faded(
    Swing { flex: swing.flex - from.flex, velocity: swing.velocity - leg.jolt - from.velocity },
    leg.time,
  )

  Swing { flex: to.flex + ringing.flex, velocity: to.velocity + ringing.velocity }
}

fn Lever.lag(self, leg: Leg, time: F64) -> Swing {
  stiffness = @rate * @rate
  Swing {
    flex: (2.0 * damping * leg.jerk / @rate - leg.acceleration_at(time)) / stiffness,
    velocity: -leg.jerk / stiffness,
  }
}

// A swing that's been left alone for this long. It's the exact solution, so it holds for any time.
fn Lever.faded(self, swing: Swing, time: F64) -> Swing {
  (decay, pitch) = (damping * @rate, @rate * (1.0 - damping * damping).sqrt())
  remaining = (-decay * time).exp()
  (cosine, sine) = (remaining * (pitch * time).cos(), remaining * (pitch * time).sin() / pitch)
  Swing {
    flex: swing.flex * cosine + (swing.velocity + decay * swing.flex) * sine,
    velocity: swing.velocity * cosine
      - (decay * swing.velocity + @rate * @rate * swing.flex) * sine,
  }
}
