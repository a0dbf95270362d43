// The cam beside its charts, with its timing to change.
import ../design
import ../drawing/motion_plots
import ../parts/chart { Charts }
import ../parts/playback { Playback, shaft }
import ../rules/cams { Cam }
import ../rules/timing

// The charts' numbers are for one turn a second.
const chart_rpm = 60

pub view Reshaping() {
  live turning = shaft(chart_rpm, first_degree: 30)
  live turn = design.cam.turn()
  live first_turn = Cam { law: design.cam.law, timing: timing.usual }.turn()
  live plots = [
    motion_plots.lift(@turn, @first_turn),
    motion_plots.speed(@turn, @first_turn, chart_rpm),
    motion_plots.acceleration(@turn, @first_turn, chart_rpm),
  ]

  <section id="reshaping">
    <div class="prose">
      <h2>"Squeeze the rise"</h2>
      <p>
        "In each turn the follower has to rise, hold while the seal is made, return, and rest while "
        "the next pack moves in. Those four share 360°, and everyone wants more of them. The rise is "
        "usually what gets squeezed."
      </p>
    </div>
    <figure class="panel dark bench">
      <div class="bench-machine">
        <Playback turning={@turning}/>
      </div>
      <div class="bench-charts">
        <Charts plots={@plots} shares={design.cam.timing} step={@turning.step}/>
        <p class="caption">
          "At one turn a second. The dashed curves are the timing that you started with."
        </p>
      </div>
    </figure>
  </section>
}
