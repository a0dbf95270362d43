// One round of guessing: the machine speeds up from an idle until it's well past the jump speed.
import ./cams { Cam }
import ./contact { Rpm, top_speed, usual_spring }

pub const idle_rpm = 100

// A ramp jumps at any speed, but it takes about this much to see it.
const least_showy_rpm = 250

pub type Round {
  pub readonly cam: Cam,
  // This is none if the reader skipped the guess.
  pub readonly guess: Rpm?,
  jump_speed: Rpm?,
  pub readonly rpm: Rpm = idle_rpm,
  pub readonly is_speeding_up: Bool = true,
}
  // A guess is never judged by another cam's answer.
  claim @jump_speed == contact.jump_speed(@cam.turn(), usual_spring)

pub fn Round.new(cam: Cam, guess: Rpm?) -> Round {
  claim result.cam == cam and result.guess == guess

  Round { cam, guess, jump_speed: contact.jump_speed(cam.turn(), usual_spring) }
}

// At the jump speed itself the gap is too small to see, so a demonstration goes 40% faster.
pub fn showy_rpm(jump_speed: Rpm?) -> Rpm {
  ((jump_speed else top_speed) * 14 / 10).clamp(least_showy_rpm, top_speed)
}

pub fn Round.speed_up(edit self, extra: Rpm) {
  goal = showy_rpm(@jump_speed)
  @rpm = min(@rpm + extra, goal)
  @is_speeding_up = @rpm < goal
}

pub fn Round.set_speed(edit self, rpm: Rpm) {
  @rpm = rpm
  @is_speeding_up = false
}

// The jump speed stays a secret until the machine has reached it, or the reader has taken over.
pub fn Round.answer(self) -> Rpm? {
  claim if result is not none or not @is_speeding_up {
    result == contact.jump_speed(@cam.turn(), usual_spring)
  }

  lowest = try @jump_speed
  if @is_speeding_up and @rpm < lowest { none } else { lowest }
}

// Whether the verdict gives the answer, which may be that the follower never jumps.
pub fn Round.is_answered(self) -> Bool {
  // A run gives nothing away until the machine is going fast enough to lose contact.
  claim if @cam.turn() returns turn {
    if contact.jump_speed(turn, usual_spring) returns _ {
      result == (not @is_speeding_up or contact.pulls_anywhere(turn, @rpm, usual_spring))
    }
  }

  // A ramp's verdict has no such wait, since it has lost contact even at the idle.
  claim if @cam.law != :ramp { result == (@verdict() != "Still in contact…") }

  not @is_speeding_up or @answer() is not none
}

pub fn Round.verdict(self) -> Text {
  if @cam.law == :ramp {
    return "A trick question! A ramp loses contact at its top corners at any speed at all."
  }

  lowest = @answer() else {
    if @is_speeding_up { return "Still in contact…" }
    return "This cam is gentle enough to keep contact right up to the top speed, {top_speed} rpm."
  }

  fact = "Contact fails at {lowest} rpm."
  if @guess is some(guess) { "{fact} {judgment(guess, lowest)}" } else { fact }
}

fn judgment(guess: Rpm, answer: Rpm) -> Text {
  if guess == answer { return "You guessed it exactly." }
  error = (guess - answer).abs()
  miss = "Your guess of {guess} was {error} too {if guess > answer { "high" } else { "low" }}"
  if error * 10 <= answer { "{miss}, which is within 10%. Good eye." } else { "{miss}." }
}
