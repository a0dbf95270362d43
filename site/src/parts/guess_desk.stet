// The guessing game's controls. Its one slider takes the guess first, and then sets the speed.
import ../design
import ../rules/contact { Rpm, top_speed, usual_spring }
import ../trial
import ./controls { SpeedSlider, slowest_setting }

pub view GuessDesk() {
  var guess: Rpm = 500

  <div class="desk">
    <div class="question">
      <p class="verdict" role="status">
        {trial.round?.verdict() else "At what speed will your follower leave the cam?"}
      </p>
      <p class="caption">
        "{design.description}, with a spring of {usual_spring} N/mm. Each turn makes one pack."
      </p>
    </div>
    <div>
      if trial.round is none {
        <SpeedSlider label="Your guess" rpm={@guess} on.slide={@guess = value}/>
      } else {
        <SpeedSlider label="Machine speed" rpm={trial.rpm} on.slide={trial.set_speed(value)}/>
      }
      <Ruler guess={trial.round?.guess} answer={trial.round?.answer()}/>
    </div>
    <div class="row">
      // One button does both jobs, so that it keeps the keyboard's focus.
      <button
        class.primary={trial.round is none}
        aria-disabled={trial.is_speeding_up}
        on.click={press(@guess)}
      >
        if trial.round is none {
          "Run it up"
        } else if trial.is_speeding_up {
          "Speeding up…"
        } else {
          "Guess again"
        }
      </button>
      if trial.round is none {
        <button class="ghost" on.click={trial.start(none)}>"Just show me"</button>
      }
    </div>
  </div>
}

fn press(guess: Rpm) {
  if trial.is_speeding_up { return }
  if trial.round is none { trial.start(guess) } else { trial.start_over() }
}

// Pins under the slider, for the guess and the answer.
view Ruler(guess: Rpm?, answer: Rpm?) {
  <div class="ruler drawing" aria-hidden="true">
    if answer is some(rpm) {
      <span class="jump-zone" style.left="{along(rpm)}%"></span>
      <span class="pin answer" style.left="{along(rpm)}%">"jumps"</span>
    }
    if guess is some(rpm) {
      <span class="pin guess" style.left="{along(rpm)}%">"guess"</span>
    }
  </div>
}

fn along(rpm: Int) -> F64 {
  (F64(max(rpm - slowest_setting, 0)) * 100.0 / F64(top_speed - slowest_setting)).round_to(1)
}
