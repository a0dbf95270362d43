// How one turn of the cam is shared out among its four phases.

pub const full_turn = 360

// No rise or return is shorter than this, since a steeper flank would jam the follower.
pub const shortest_stroke = 30

// The return is called `fall` in the code, since `return` is a keyword.
pub table Phase | label: Str {
  rise          | "Rise"
  hold          | "Hold"
  fall          | "Return"
  rest          | "Rest"
}

pub fn Phase.shortest(self) -> Int {
  if self is :rise | :fall { shortest_stroke } else { 0 }
}

// A phase is at its longest when the other three are at their shortest.
pub fn Phase.longest(self) -> Int { full_turn - 2 * shortest_stroke + @shortest() }

pub type Stroke = Int where shortest_stroke <= it <= full_turn
pub type Dwell = Int where 0 <= it <= full_turn

// Only this file can make a Timing, so no handler can leave a turn with a degree too few or many.
pub type Timing {
  pub readonly rise: Stroke,
  pub readonly hold: Dwell,
  pub readonly fall: Stroke,
  pub readonly rest: Dwell,
}
  claim @rise + @hold + @fall + @rest == 360

pub const usual = Timing { rise: 90, hold: 60, fall: 120, rest: 90 }

pub fn Timing.degrees(self, phase: Phase) -> Int {
  match phase {
    :rise => @rise
    :hold => @hold
    :fall => @fall
    :rest => @rest
  }
}

pub fn Timing.start(self, phase: Phase) -> Int {
  match phase {
    :rise => 0
    :hold => @rise
    :fall => @rise + @hold
    :rest => @rise + @hold + @fall
  }
}

pub fn Timing.end(self, phase: Phase) -> Int { @start(phase) + @degrees(phase) }

// The dial and the charts draw each phase from its start to its end, with no gap or overlap.
pub proof fn phases_fill_the_turn(shares: Timing) {
  claim shares.start(:rise) == 0
    and shares.start(:hold) == shares.end(:rise)
    and shares.start(:fall) == shares.end(:hold)
    and shares.start(:rest) == shares.end(:fall)
    and shares.end(:rest) == 360
}

// The phases that a reader sets. The rest is whatever they leave.
pub const adjustable: List<Phase> = [:rise, :hold, :fall]

// Gives a phase the size that's wanted, or the nearest that's possible. The rest makes up the
// difference. Once that's used up the hold gives way, then the return, and last of all the rise.
pub fn Timing.resized(self, phase: Phase, wanted: Int) -> Timing {
  require phase != :rest

  claim result.degrees(phase) == wanted.clamp(phase.shortest(), phase.longest())
  claim every other in adjustable { other == phase or result.degrees(other) <= @degrees(other) }
  claim if result.rest > 0 {
    every other in adjustable { other == phase or result.degrees(other) == @degrees(other) }
  }

  size = wanted.clamp(phase.shortest(), phase.longest())
  left = full_turn - size
  (rise, fall) = match phase {
    :rise => (size, min(@fall, left))
    :fall => (min(@rise, left), size)
    else => {
      kept = min(@rise, left - shortest_stroke)
      (kept, min(@fall, left - kept))
    }
  }

  dwells = full_turn - rise - fall
  hold = if phase == :hold { size } else { min(@hold, dwells) }
  Timing { rise, hold, fall, rest: dwells - hold }
}

// Moves the end of a phase as near to `angle` as it can go, without moving its start.
pub fn Timing.with_end(self, phase: Phase, angle: Int) -> Timing {
  require phase != :rest

  claim result.start(phase) == @start(phase)
  claim result.end(phase)
    == min(max(angle, @start(phase) + phase.shortest()), if phase == :fall { 360 } else { 330 })

  latest = if phase == :fall { full_turn } else { full_turn - shortest_stroke }
  @resized(phase, angle.clamp(0, latest) - @start(phase))
}
