// The reader's cam on a machine that speeds up until the follower jumps.
import ../design
import ../drawing/contact_plots
import ../parts/guess_desk { GuessDesk }
import ../parts/test_bench { TestBench }
import ../rules/contact { usual_spring }
import ../rules/machines { Machine }
import ../trial

pub view Guessing() {
  live machine = Machine(design.cam, trial.rpm, usual_spring)
  live plots = [contact_plots.height(@machine), contact_plots.force(@machine)]

  <section id="guessing">
    <div class="prose">
      <h2>"A cam can only push"</h2>
      <p>
        "In the first half of the rise, the cam shoves the follower up to speed. In the second half "
        "something has to slow it down again, and the cam is on the wrong side to help. The only "
        "brake is the spring."
      </p>
      <p>
        "As the machine speeds up, that braking carves a dip into the force on the cam. If the dip "
        "goes below zero, "
        <mark class="lost-word">"the cam would have to pull"</mark>
        ". It can't."
      </p>
    </div>
    <figure class="panel dark bench">
      <GuessDesk/>
      <TestBench chapter="guessing" machine={@machine} plots={@plots}/>
    </figure>
    <div class="prose">
      <p>
        "Red marks only the stretch where a pull would be needed. A follower that's been thrown "
        "takes longer than that to come down, and when it lands, its speed changes at once. So a cam "
        "with no corners at all can still deliver an " <mark class="impact-word">"impact"</mark>
        ", several times a second, all shift long."
      </p>
    </div>
  </section>
}
