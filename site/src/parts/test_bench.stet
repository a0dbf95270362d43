// A running machine beside its charts. It goes inside an element with the class "bench".
import ../drawing/plots { Plot }
import ../rules/cams { steps_a_turn }
import ../rules/machines { Machine }
import ./chart { Charts }
import ./playback { Playback, shaft, slow_motion }
import ./rig { Rig }

// `detail` is drawn under the machine, and is given its step.
pub view TestBench(
  chapter: Str,
  machine: Machine,
  plots: [Plot],
  ghost: Str? = none,
  detail: view(Int) = view(_) {},
) {
  live turning = shaft(chapter, machine.rpm, first_degree: 90, turns: machine.turns())

  <div class="bench-machine">
    <Rig machine={machine} step={@turning.step}/>
    <Playback turning={@turning}/>
    <p class="caption" class.one-turn={machine.turns() == 1}>
      "Shown {slow_motion} times slower than life."
      if machine.turns() > 1 {
        " Turn {@turning.step / steps_a_turn + 1} of {machine.turns()}."
      }
    </p>
    detail(@turning.step)
  </div>
  <div class="bench-charts">
    <Charts plots={plots} shares={machine.cam.timing} step={@turning.step}/>
    <p class="caption legend">
      <span class="key-lost">"The cam would have to pull"</span>
      <span class="key-flight" class.one-turn={machine.turns() == 1}>
        "The follower's flight"
        if machine.turns() > 1 { ", over {machine.turns()} turns" }
      </span>
      if ghost is some(label) { <span class="key-ghost">{label}</span> }
    </p>
  </div>
}
