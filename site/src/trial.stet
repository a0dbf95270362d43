// The state of the guessing game.
import ./design
import ./rules/contact { Rpm }
import ./rules/rounds { Round, idle_rpm }

var latest: Round? = none

// The reader would rather compare than guess, for the rest of the visit.
var has_skipped_ahead = false

// An answer is for one cam, so a cam that has been reshaped since needs a new guess.
pub live round: Round? = if @latest?.cam == design.cam { @latest } else { none }
pub live rpm: Rpm = @round?.rpm else idle_rpm
pub live is_speeding_up = @round?.is_speeding_up else false

// The spring's figure and the table would give the answer away, so they wait for this.
pub live may_show_speeds = @has_skipped_ahead or (@round?.is_answered() else false)

task speed_up {
  run while @is_speeding_up

  loop {
    await sleep(60ms)
    if edit @latest is some(running) { running.speed_up(5) }
  }
}

pub fn start(guess: Rpm?) { @latest = Round(design.cam, guess) }

pub fn set_speed(speed: Rpm) {
  if edit @latest is some(running) { running.set_speed(speed) }
}

pub fn start_over() { @latest = none }

pub fn skip_ahead() { @has_skipped_ahead = true }
