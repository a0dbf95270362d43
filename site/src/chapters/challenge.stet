// A customer's order to fill, with every control at once.
import ../drawing/contact_plots
import ../parts/checklist { Check, Checklist }
import ../parts/controls { LawPicker, SpeedSlider, SpringSlider, TimingSliders }
import ../parts/copy_button { CopyButton }
import ../parts/test_bench { TestBench }
import ../rules/cams
import ../rules/contact { Rpm, Stiffness, usual_spring }
import ../rules/machines { Machine }
import ../rules/fast_order { FastGoal, fast_rpm }

// This isn't the reader's cam from above, so the puzzle always starts unsolved. The next chapter
// can copy it.
pub var cam = cams.usual
pub var rpm: Rpm = fast_rpm
pub var spring: Stiffness = usual_spring

pub view Challenge() {
  live machine = Machine(@cam, @rpm, @spring)
  live plots = [contact_plots.height(@machine), contact_plots.force(@machine)]

  <section id="challenge">
    <div class="prose">
      <h2>"Your turn"</h2>
      <p>
        "Sales has promised a customer {fast_rpm} packs a minute, and the standard cam can't do it. "
        "The seal needs its hold, the conveyor needs its rest, and the bearings can take only so "
        "much. No spring alone will save you. Make it work."
      </p>
    </div>
    <figure class="panel dark bench">
      <Goals machine={@machine}/>
      <TestBench chapter="challenge" machine={@machine} plots={@plots}/>
      <TimingSliders shares={@cam.timing} on.retime={@cam.timing = value}/>
      <div class="two-up">
        <SpringSlider spring={@spring} on.slide={@spring = value}/>
        <SpeedSlider label="Machine speed" rpm={@rpm} on.slide={@rpm = value}/>
      </div>
      <div class="row">
        <LawPicker chosen={@cam.law} on.pick={@cam.law = value}/>
        <button
          class="ghost end"
          on.click={(@cam, @rpm, @spring) = (cams.usual, fast_rpm, usual_spring)}
        >
          "Start over"
        </button>
      </div>
      <CopyButton machine={@machine}/>
    </figure>
    <details class="prose">
      <summary>"A hint"</summary>
      <p>
        "The rest is longer than it has to be. Give those degrees to the rise and the return in such "
        "a way that neither is the weak one, and then fit the softest spring that holds."
      </p>
    </details>
  </section>
}

view Goals(machine: Machine) {
  <Checklist is_filled={fast_order.is_filled(machine)}>
    for goal in FastGoal.all {
      <Check is_met={goal.is_met(machine)}>{goal.label()}</Check>
    }
  </Checklist>
}
