// A cam with its spring, at one speed, and all that the figures show about it.
import ./cams { Cam, Motion, Peak }
import ./contact { Rpm, Span, Stiffness }
import ./flights { Follower }

pub type Machine {
  pub readonly cam: Cam,
  pub readonly rpm: Rpm,
  pub readonly spring: Stiffness,
  pub readonly turn: List<Motion>,
  pub readonly lost: List<Span>,
  pub readonly journey: List<Follower>,
}
  claim @turn.size == cams.steps_a_turn and @journey.size == @turn.size
  // Nothing is ever left over from another cam, speed or spring.
  claim @turn == @cam.turn()
  claim identical(@journey, flights.journey(@turn, @rpm, @spring))
  claim every span in @lost { 0 <= span.first <= span.last < @turn.size }
  claim every step in 0..@turn.size {
    contact.covers(@lost, step) == contact.would_have_to_pull(@turn[step], @rpm, @spring)
  }
  claim @lost.is_empty() == not contact.pulls_anywhere(@turn, @rpm, @spring)
  claim flights.leaves_only_when_pulled(@journey, @turn, @rpm, @spring)

pub fn Machine.new(cam: Cam, rpm: Rpm, spring: Stiffness) -> Machine {
  claim result.cam == cam and result.rpm == rpm and result.spring == spring

  turn = cam.turn()
  lost = contact.lost_spans(turn, rpm, spring)
  journey = flights.journey(turn, rpm, spring)
  Machine { cam, rpm, spring, turn, lost, journey }
}

pub fn Machine.jump_speed(self) -> Rpm? {
  claim every rpm in 1..=contact.top_speed {
    contact.pulls_anywhere(@turn, rpm, @spring) == (result is some(lowest) and rpm >= lowest)
  }

  contact.jump_speed(@turn, @spring)
}

pub fn Machine.peak_load(self) -> Peak { contact.peak_load(@turn, @rpm, @spring) }

pub fn Machine.repeats(self) -> Bool {
  claim flights.is_unbroken(@journey, @turn, @rpm, @spring, result)

  flights.repeats(@journey, @turn, @rpm, @spring)
}

pub fn Machine.gap(self, step: Int) -> F64 { @journey[step].gap(@turn[step].lift) }

pub fn Machine.follower_height(self, step: Int) -> F64 { F64(@turn[step].lift) + @gap(step) }

pub fn Machine.widest_gap(self) -> F64 {
  List.filled_by(@turn.size, step => @gap(step)).max() else 0.0
}

// A follower that flies over one of the cam's corners isn't struck by it.
pub fn Machine.is_struck(self, step: Int) -> Bool {
  match @journey[step] {
    :landing => true
    :riding => @turn[step].acceleration is :impact(_)
    :flying(_) => false
  }
}
