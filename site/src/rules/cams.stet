// The motion that a cam asks of its follower. Distances are in micrometers and time is in turns of
// the cam, so nothing here depends on the machine's speed.
import ./laws { Law, million }
import ./timing { Phase, Timing, full_turn }

pub const full_lift = 20_000

// A turn is worked out at every half degree, so every joint between phases and the middle of every
// stroke falls exactly on a step.
pub const steps_a_degree = 2
pub const steps_a_turn = full_turn * steps_a_degree

pub type Step = Int where 0 <= it < steps_a_turn
pub type Lift = Int where 0 <= it <= full_lift

// A distance that isn't rounded. drawing/units.stet turns it into millimeters.
pub type Micrometers = F64

pub data Cam { law: Law, timing: Timing }

pub const usual = Cam { law: :cycloidal, timing: timing.usual }

// A quantity just before an instant and just after it. The two differ where it changes abruptly.
pub data Sides { before: Int, after: Int }

// An impact is a change of velocity that takes no time. It holds a direction and no number, so
// there's nothing that a chart or a total could mistake for an acceleration.
pub type Acceleration = finite(Sides) | impact(Direction)
pub type Direction = upward | downward

pub data Impact { step: Int, direction: Direction }

pub type Motion {
  pub readonly lift: Lift,
  pub readonly velocity: Sides,
  pub readonly acceleration: Acceleration,
  // The outline from the step before up to this one.
  pub readonly approach: Arc,
}
  claim (@acceleration == :impact(:upward)) == (@velocity.after > @velocity.before)
  claim (@acceleration == :impact(:downward)) == (@velocity.after < @velocity.before)

// The motion on one side of an instant.
data Side { lift: Int, velocity: Int = 0, acceleration: Int = 0 }

pub fn Cam.motion(self, step: Step) -> Motion {
  // Each of a ramp's corners is an impact, even where a hold or a rest has shrunk to nothing.
  claim if @law == :ramp {
    (result.acceleration is :impact(_)) == is_joint(@timing, step)
  }

  claim if @law == :ramp {
    (result.acceleration == :impact(:downward))
      == (step == 2 * @timing.start(:hold) or step == 2 * @timing.start(:fall))
  }

  // What comes just before the start of a turn is the end of the last one.
  end = if step == 0 { steps_a_turn } else { step }
  before = @side(end, is_after: false)
  after = @side(step, is_after: true)
  acceleration: Acceleration = if after.velocity == before.velocity {
    :finite(Sides { before: before.acceleration, after: after.acceleration })
  } else {
    :impact(if after.velocity > before.velocity { :upward } else { :downward })
  }

  velocity = Sides { before: before.velocity, after: after.velocity }
  Motion { lift: after.lift, velocity, acceleration, approach: @arc_before(end) }
}

spec fn is_joint(shares: Timing, step: Int) -> Bool {
  any phase: Phase { step == 2 * shares.start(phase) }
}

// The motion at each step of a turn.
pub fn Cam.turn(self) -> List<Motion> {
  claim result.size == steps_a_turn
  claim every step in 0..steps_a_turn { result[step] == @motion(step) }

  List.filled_by(steps_a_turn, step => @motion(step))
}

fn Cam.side(self, step: Int, is_after: Bool = true) -> Side {
  phase = phase_after(@timing, if is_after { step } else { step - 1 })
  degrees = @timing.degrees(phase)
  done = step - @timing.start(phase) * steps_a_degree
  match phase {
    :rise => rising(@law, degrees, done, is_after)
    :hold => Side { lift: full_lift }
    :rest => Side { lift: 0 }
    :fall => {
      // A return is a rise that's played backward.
      mirrored = rising(@law, degrees, degrees * steps_a_degree - done, not is_after)
      Side { ..mirrored, velocity: -mirrored.velocity }
    }
  }
}

// The phase that the cam is in between this step and the next.
pub fn phase_after(shares: Timing, step: Int) -> Phase {
  if step < shares.end(:rise) * steps_a_degree { return :rise }
  if step < shares.end(:hold) * steps_a_degree { return :hold }
  if step < shares.end(:fall) * steps_a_degree { return :fall }
  :rest
}

fn rising(law: Law, degrees: Int, done: Int, is_after: Bool) -> Side {
  total = degrees * steps_a_degree
  is_first_half = if is_after { 2 * done < total } else { 2 * done <= total }
  shape = law.shape(done, total, is_first_half)
  Side {
    lift: (full_lift * shape.height + million / 2) / million,
    velocity: full_lift * shape.slope * full_turn / million / degrees,
    acceleration: full_lift * shape.bend / million * full_turn * full_turn / (degrees * degrees),
  }
}

// The outline between two steps, with nothing rounded. A stroke's arc runs between two of its
// rise's steps, and backward for a return.
pub type Arc = level(lift: Int) | stroke(law: Law, degrees: Int, from: Int, to: Int)

pub data Spot { height: F64, velocity: F64, acceleration: F64 }

fn Cam.arc_before(self, step: Int) -> Arc {
  left = @timing.end(:fall) * steps_a_degree - step
  match phase_after(@timing, step - 1) {
    :rise => :stroke(@law, @timing.rise, step - 1, step)
    :hold => :level(full_lift)
    :fall => :stroke(@law, @timing.fall, left + 1, left)
    :rest => :level(0)
  }
}

// `share` is how far along the arc the spot is, from 0 to 1.
pub fn Arc.at(self, share: F64) -> Spot {
  match self {
    :level(lift) => Spot { height: F64(lift), velocity: 0.0, acceleration: 0.0 }
    :stroke(law, degrees, from, to) => {
      total = degrees * steps_a_degree
      curve = law.curve((F64(from) + F64(to - from) * share) / F64(total), from + to < total)
      pace = F64((to - from) * full_turn) / F64(degrees)
      Spot {
        height: F64(full_lift) * curve.height,
        velocity: F64(full_lift) * curve.slope * pace,
        acceleration: F64(full_lift) * curve.bend * pace * pace,
      }
    }
  }
}

// The greatest value that something reaches in a turn. If there's an impact, no number is.
pub type Peak = finite(Int) | impact

pub fn peak_acceleration(turn: [Motion]) -> Peak {
  claim (result == :impact) == turn.any(motion => motion.velocity.before != motion.velocity.after)
  claim if result is :finite(most) {
    if turn.is_empty() {
      most == 0
    } else {
      any motion in turn { harder_side(motion) == most }
    }
  }

  claim if result is :finite(most) {
    every motion in turn { harder_side(motion) is some(size) and size <= most }
  }

  var peak = 0
  for motion in turn {
    :finite(sides) = motion.acceleration else return :impact
    peak = max(peak, max(sides.before.abs(), sides.after.abs()))
  }

  :finite(peak)
}

// The size of a step's acceleration, up or down, on whichever side it's greater.
spec fn harder_side(motion: Motion) -> Int? {
  :finite(sides) = motion.acceleration else return none
  max(max(sides.before, sides.after), -min(sides.before, sides.after))
}

pub fn peak_velocity(turn: [Motion]) -> Int {
  turn.map(motion => motion.velocity.after.abs()).max() else 0
}
