// A stiffer spring on the reader's cam: what it buys, and what it costs.
import ../design
import ../drawing/contact_plots
import ../parts/controls { SpeedSlider, SpringSlider }
import ../parts/test_bench { TestBench }
import ../rules/cams { full_lift }
import ../rules/contact { Rpm, Stiffness, stiffest_spring, top_speed, usual_spring }
import ../rules/machines { Machine }
import ../rules/rounds
import ../trial

pub view Stiffening() {
  // These are kept here, so that they last while the figure is hidden.
  var spring: Stiffness = usual_spring
  var chosen_rpm: Rpm? = none

  <section id="stiffening">
    <div class="prose">
      <h2>"Just fit a stiffer spring?"</h2>
      <p>
        "It's the first thing that anyone tries, and it works. A stiffer spring lifts the whole "
        "force curve, until the dip clears zero. Find the softest one that keeps your follower down, "
        "and then look at what it costs."
      </p>
    </div>
    if trial.may_show_speeds {
      <SpringBench spring={edit @spring} chosen_rpm={edit @chosen_rpm}/>
    } else {
      <div class="panel dark curtain">
        <p>
          "This experiment would give away the answer. "
          <a href="#guessing">"Make your guess first."</a>
        </p>
        <button on.click={trial.skip_ahead()}>"Show it anyway"</button>
      </div>
    }
    <div class="prose">
      <p>
        "The trade is a poor one. Twice the speed takes "
        <b>"four times"</b>
        " the spring. And a spring "
        "that's needed for a few degrees presses for all 360, on the cam's face, on its bearings, and "
        "even while the line is creeping along."
      </p>
    </div>
  </section>
}

view SpringBench(edit spring: Stiffness, edit chosen_rpm: Rpm?) {
  live turn = design.cam.turn()
  live first_jump = contact.jump_speed(@turn, usual_spring)
  live jump = contact.jump_speed(@turn, @spring)

  // Until the reader picks a speed, it's one at which the first spring fails.
  live rpm: Rpm = @chosen_rpm else rounds.showy_rpm(@first_jump)
  live first = Machine(design.cam, @rpm, usual_spring)
  live machine = Machine(design.cam, @rpm, @spring)
  live plots = [contact_plots.height(@machine), contact_plots.force_compared(@machine, @first)]

  <figure class="panel dark bench">
    <div class="two-up">
      <SpringSlider spring={@spring} on.slide={@spring = value}/>
      <SpeedSlider label="Machine speed" rpm={@rpm} on.slide={@chosen_rpm = value}/>
    </div>
    <div class="two-up">
      <div class="trade gain"><Gain jump={@jump} first_jump={@first_jump}/></div>
      <div class="trade cost">
        <p class="caption">"What it costs: spring load at full lift"</p>
        <Change now={full_lift_newtons(@spring)} before={full_lift_newtons(usual_spring)} unit="N"/>
      </div>
    </div>
    <TestBench
      chapter="stiffening"
      machine={@machine}
      plots={@plots}
      ghost="Force needed with the first spring"
    />
  </figure>
}

fn full_lift_newtons(spring: Stiffness) -> Int {
  contact.spring_force(full_lift, spring) / 1_000_000
}

view Gain(jump: Rpm?, first_jump: Rpm?) {
  <p class="caption">"What it buys: the follower jumps at"</p>
  if design.cam.law == :ramp {
    <p class="amount hopeless">"any speed " <small>"No spring can cure an impact."</small></p>
  } else if jump is some(now) {
    before = first_jump else panic("every cam jumps with the first spring")
    <Change now={now} before={before} unit="rpm"/>
  } else {
    <p class="amount">"over {top_speed} rpm " <small>"That's the machine's limit."</small></p>
  }
}

// Both bars are to one scale, with a notch at the first spring, so their lengths can be compared.
view Change(now: Int, before: Int, unit: Str) {
  ratio = F64(now) / F64(before)
  notch = 100.0 * F64(usual_spring) / F64(stiffest_spring)

  <p class="amount">
    "{now} {unit} "
    if now != before { <small>"{ratio.round_to(2)}× the first {before}"</small> }
  </p>
  <div class="bar drawing">
    <span style.width="{(ratio * notch).round_to(1)}%"></span><i style.left="{notch}%"></i>
  </div>
}
