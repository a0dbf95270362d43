// The five motion laws, side by side.
import ../design
import ../drawing/outline { Point }
import ../parts/playback { Playback, shaft }
import ../parts/rig { Rig }
import ../rules/cams { Cam, steps_a_degree }
import ../rules/contact { usual_spring }
import ../rules/laws { Law }
import ../rules/machines { Machine }
import ../rules/timing

const easy_rpm = 150

table character(law: Law) -> Str {
  :ramp       => "One steady speed, with no run-up. Each corner is an impact."
  :parabolic  => "Full throttle for half the way, then full brakes."
  :harmonic   => "Half a cosine wave, like the swing of a crank."
  :polynomial => "Eases into the push, and eases out of the braking."
  :cycloidal  => "The softest start and stop, with a hurry in between."
}

pub view FiveWays() {
  live turning = shaft("laws", easy_rpm, first_degree: 24)

  <section id="laws">
    <div class="prose">
      <h2>"Five ways up"</h2>
      <p>
        "The job is to lift a 2 kg jaw by 20 mm in a quarter of a turn. Each cam here does exactly "
        "that. They differ only in how they spend the time on the way, which is called the "
        <dfn>"motion law"</dfn> "."
      </p>
      <p>"You could hardly tell four of them apart on a workbench. Pick one to take with you."</p>
    </div>
    <figure class="panel dark">
      <div class="choices" role="radiogroup" aria-label="Motion law">
        for law in Law.all { <Choice law={law} step={@turning.step}/> }
      </div>
      <Playback turning={@turning}/>
    </figure>
  </section>
}

view Choice(law: Law, step: Int) {
  live machine = Machine(Cam { law, timing: timing.usual }, easy_rpm, usual_spring)

  <label class="choice law-{law.name}">
    <span class="name">
      <input
        type="radio"
        name="law"
        aria-label={law.label}
        checked={design.cam.law == law}
        on.change={design.choose_law(law)}
      />
      {law.label}
    </span>
    <span class="picture"><Rig machine={@machine} step={step}/></span>
    <RiseSketch machine={@machine} step={step}/>
    <span class="caption">{character(law)}</span>
  </label>
}

// The rise alone, unrolled, with a dot that keeps pace with the follower.
view RiseSketch(machine: Machine, step: Int) {
  live points = List.filled_by(machine.cam.timing.rise * steps_a_degree + 1, at => Point {
    x: outline.degrees_at(at),
    y: F64(-machine.turn[at].lift) / 600.0,
  })

  live path = outline.line_through(@points)

  <svg class="sketch drawing phase-rise" viewBox="-14 -38 118 43" aria-hidden="true">
    <path class="dwells" d="M-12,0H0M90,-33.33h12"/>
    <path class="curve" d={@path}/>
    if @points.get(step) is some(point) { <circle cx={point.x} cy={point.y} r="3"/> }
  </svg>
}
