// A machine whose follower drives a jaw through a springy lever.
import ../drawing/contact_plots
import ../drawing/flex_plots
import ../parts/checklist { Check, Checklist }
import ../parts/close_up { CloseUp }
import ../parts/controls { LawPicker, LeverSlider, SpeedSlider, SpringSlider, TimingSliders }
import ../parts/test_bench { TestBench }
import ../rules/cams { Cam }
import ../rules/contact { Rpm, Stiffness, usual_spring }
import ../rules/film_order { Inspection, film_rpm, tried_levers }
import ../rules/levers { Hertz, Jaw, usual_lever }
import ../rules/machines { Machine }
import ../rules/timing
import ./challenge

const first_cam = Cam { law: :harmonic, timing: timing.usual }
const first_rpm = 300
const slowest_rpm = 100

pub view Flexing() {
  var cam = first_cam
  var rpm: Rpm = first_rpm
  var spring: Stiffness = usual_spring
  var lever: Hertz = usual_lever

  live machine = Machine(@cam, @rpm, @spring)
  live jaw = Jaw(@machine, @lever)
  live follower_plots = [contact_plots.height(@machine), contact_plots.force(@machine)]
  live plots = @follower_plots[..] + [flex_plots.flex(@jaw)]

  fn copy_from_above() {
    (@cam, @rpm, @spring) = (challenge.cam, max(challenge.rpm, slowest_rpm), challenge.spring)
  }

  fn start_over() {
    (@cam, @rpm, @spring, @lever) = (first_cam, first_rpm, usual_spring, usual_lever)
  }

  <section id="flexing">
    <div class="prose">
      <h2>"Levers flex"</h2>
      <p>
        "So far the harmonic looks like the winner. But the follower doesn't make the seal. It drives "
        "a jaw through a lever, and every lever is a little springy. Its " <dfn>"flex"</dfn>
        " is the jaw's height minus the follower's."
      </p>
      <p>
        "A load that arrives in a sudden step plucks the lever, and it's still ringing when the jaw "
        "ought to be holding still at 20 mm. The jaw's greatest distance from there during the hold "
        "is the " <dfn>"shake"</dfn> ". Try each law, and then slide the lever from soft to stiff."
      </p>
      <p>
        "Then there's a second order to fill. It's only {film_rpm} packs a minute, but the "
        "film is delicate. No two levers are alike, and one can be lucky, so this customer tries "
        "three, and goes by the worst."
      </p>
    </div>
    <figure class="panel dark bench">
      <Goals machine={@machine}/>
      <TestBench chapter="flexing" machine={@machine} plots={@plots}>
        view detail(step) { <CloseUp jaw={@jaw} step={step}/> }
      </TestBench>
      <div class="settings">
        <LeverSlider lever={@lever} on.slide={@lever = value}/>
        <div class="two-up">
          <SpringSlider spring={@spring} on.slide={@spring = value}/>
          <SpeedSlider
            label="Machine speed"
            rpm={@rpm}
            slowest={slowest_rpm}
            on.slide={@rpm = value}
          />
        </div>
      </div>
      <TimingSliders shares={@cam.timing} on.retime={@cam.timing = value}/>
      <div class="row">
        <LawPicker chosen={@cam.law} on.pick={@cam.law = value}/>
        <div class="row end">
          <button on.click={copy_from_above()}>"Use my machine from above"</button>
          <button class="ghost" on.click={start_over()}>"Start over"</button>
        </div>
      </div>
    </figure>
    <details class="prose">
      <summary>"A hint"</summary>
      <p>
        "Run no faster than you must, and pick a law whose load arrives gradually. The rise comes "
        "just before the seal, so give it more of the spare degrees than the return. Then fit a "
        "spring that holds. The lever slider won't help."
      </p>
    </details>
  </section>
}

view Goals(machine: Machine) {
  live inspection = Inspection(machine)

  <Checklist is_filled={@inspection.is_filled()}>
    for i, goal in film_order.goals key i {
      <Check is_met={@inspection.meets(goal)}>
        {goal.label()}
        if goal == :shake { <Shakes shakes={@inspection.shakes}/> }
      </Check>
    }
  </Checklist>
}

view Shakes(shakes: [Int?]) {
  <div class="shakes">
    for i, hertz in tried_levers key i {
      <span><small>"{hertz} Hz"</small> " {flex_plots.shake_text(shakes[i])}"</span>
    }
  </div>
}
