// Turning a figure's cam, pausing it, and stepping through a turn by hand.
import icons { Icon }
import page
import ../rules/cams { steps_a_degree, steps_a_turn }
import ../rules/timing { full_turn }
import ./track { Track }

// A jump at real speed is over between two frames.
pub const slow_motion = 15

// `rpm` is the machine's speed, which is shown in slow motion. To spare the battery, a shaft waits
// while the element whose id is `chapter` is scrolled out of sight. Its steps start again after
// `turns` turns.
pub helper shaft(chapter: Str, rpm: Int, first_degree: Int = 0, turns: Int = 1) {
  var position = F64(first_degree * steps_a_degree)
  pub var is_turning = not Window.matches_media("(prefers-reduced-motion: reduce)")
  pub live steps = turns * steps_a_turn
  pub live step = @position.floor().to_int_clamped() % @steps

  // A slider that moved under the focus would be hard to set, and a screen reader would chatter.
  var has_focus = false

  task spin {
    run while @is_turning and not @has_focus

    var last_frame = await Window.next_frame()
    loop {
      while not is_in_sight(chapter) { await sleep(200ms) }
      now = await Window.next_frame()

      // A hidden tab gets no frames, so the gap is limited.
      minutes = min(now - last_frame, 100.0) / 60_000.0
      last_frame = now
      turned = minutes * F64(rpm) / F64(slow_motion)
      @position = (@position + turned * F64(steps_a_turn)).floor_mod(F64(@steps))
    }
  }

  pub fn toggle() { @is_turning = not @is_turning }

  pub fn set_focus(is_focused: Bool) { @has_focus = is_focused }

  pub fn stop_at(degrees: Int) {
    @is_turning = false
    @position = F64(degrees * steps_a_degree)
  }
}

fn is_in_sight(id: Str) -> Bool {
  box = page.rect("#{id}") else return false
  box.y + box.height > 0.0 and box.y < F64(Window.size().1)
}

pub view Playback(turning: shaft) {
  degrees = turning.step / steps_a_degree

  <div class="playback">
    <button
      class="icon"
      aria-label={if turning.is_turning { "Pause" } else { "Play" }}
      on.click={turning.toggle()}
    >
      if turning.is_turning { <Icon name={icons.pause}/> } else { <Icon name={icons.play}/> }
    </button>
    <Track
      class="track"
      aria-label="Cam angle"
      min="0"
      max={turning.steps / steps_a_degree - 1}
      number={degrees}
      on.focus={turning.set_focus(true)}
      on.blur={turning.set_focus(false)}
      on.grab={turning.stop_at(degrees)}
      on.slide={turning.stop_at(value)}
    />
    <span class="angle">"{degrees % full_turn}°"</span>
  </div>
}
