// The cam beside its charts, with its timing to change.
import ../design
import ../drawing/motion_plots { chart_rpm }
import ../parts/chart { AdjustableCharts }
import ../parts/dial { Dial }
import ../parts/controls { LawPicker, TimingSliders }
import ../parts/playback { Playback, shaft }
import ../rules/cams { Cam }
import ../rules/timing

pub view Reshaping() {
  live turning = shaft("reshaping", chart_rpm, first_degree: 30)
  live turn = design.draft.turn()
  live first_turn = Cam { law: design.draft.law, timing: timing.usual }.turn()
  live plots = [
    motion_plots.lift(@turn, @first_turn),
    motion_plots.speed(@turn, @first_turn),
    motion_plots.acceleration(@turn, @first_turn),
  ]

  <section id="reshaping">
    <div class="prose">
      <h2>"Squeeze the rise"</h2>
      <p>
        "In each turn the follower has to rise, hold while the seal is made, return, and rest while "
        "the next pack moves in. Those four share 360°, and everyone wants more of them. The rise is "
        "usually what gets squeezed."
      </p>
      <p>
        "Drag the "
        <mark class="rise-word">"big green knob"</mark>
        ", on the cam or above the charts. "
        "The outline grows no new corners. But watch the bottom chart."
      </p>
    </div>
    <figure class="panel dark bench">
      <div class="row">
        <LawPicker chosen={design.draft.law} on.pick={design.choose_law(value)}/>
        <button
          class="ghost end"
          disabled={design.draft.timing == timing.usual}
          on.click={design.retime(timing.usual)}
        >
          "Reset the timing"
        </button>
      </div>
      <div class="bench-machine">
        <Dial
          turn={@turn}
          earlier={@first_turn}
          shares={design.draft.timing}
          step={@turning.step}
          on.retime={design.retime(value)}
        />
        <Playback turning={@turning}/>
      </div>
      <div class="bench-charts">
        <AdjustableCharts
          plots={@plots}
          shares={design.draft.timing}
          step={@turning.step}
          on.retime={design.retime(value)}
        />
        <p class="caption">
          "At one turn a second. The dashed curves are the timing that you started with."
        </p>
      </div>
      <TimingSliders shares={design.draft.timing} on.retime={design.retime(value)}/>
    </figure>
    <div class="prose">
      <p class="finding" role="status">{finding(design.draft)}</p>
      <p>
        "Half the angle means twice the speed, reached in half the time. That's "
        <b>"four times"</b>
        " the acceleration, from an outline that still feels smooth under your thumb."
      </p>
      <p>
        "Try the straight ramp too. Its acceleration looks like a restful zero, until you notice the "
        "arrows. At each corner the speed changes in no time at all. No number is big enough for "
        "that, so the chart gives none. It's an " <mark class="impact-word">"impact"</mark> "."
      </p>
    </div>
  </section>
}

fn finding(cam: Cam) -> Text {
  rise = cam.timing.rise
  if cam.law == :ramp {
    return "A ramp has an impact at each corner, however long you make its rise."
  }

  if rise == timing.usual.rise { return "Your rise takes {rise}°. See what happens at 45°." }
  ratio = F64(timing.usual.rise) / F64(rise)
  (speed, acceleration) = (ratio.round_to(2), (ratio * ratio).round_to(2))
  "Your {rise}° rise has {speed}× the speed of a 90° one, and {acceleration}× the acceleration."
}
