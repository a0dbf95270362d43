// The sliders and buttons that set up a machine.
import ../rules/contact { Rpm, Stiffness, softest_spring, stiffest_spring, top_speed }
import ../rules/laws { Law }
import ../rules/levers { Hertz, softest_lever, stiffest_lever }
import ../rules/timing { Phase, Timing }
import ./track { Track }

pub const slowest_setting = 10

view Slider(label: Str, number: Int, unit: Str, on.slide: Int, ...input) {
  <label class="slider">
    <span>{label}</span>
    <b>"{number}{unit}"</b>
    <Track
      class="track"
      aria-label={label}
      aria-valuetext="{number}{unit}"
      ...
      number={number}
      on.slide={on.slide(value)}
    />
  </label>
}

pub view SpeedSlider(label: Str, rpm: Rpm, slowest: Rpm = slowest_setting, on.slide: Rpm) {
  <Slider
    label={label}
    number={rpm}
    unit=" rpm"
    min={slowest}
    max={top_speed}
    on.slide={on.slide(value)}
  />
}

pub view SpringSlider(spring: Stiffness, on.slide: Stiffness) {
  <Slider
    label="Spring stiffness"
    number={spring}
    unit=" N/mm"
    min={softest_spring}
    max={stiffest_spring}
    on.slide={on.slide(value)}
  />
}

pub view LeverSlider(lever: Hertz, on.slide: Hertz) {
  <Slider
    label="Lever frequency"
    number={lever}
    unit=" Hz"
    min={softest_lever}
    max={stiffest_lever}
    on.slide={on.slide(value)}
  />
}

pub view LawPicker(chosen: Law, on.pick: Law) {
  <div class="law-picker" role="group" aria-label="Motion law">
    for law in Law.all {
      <button aria-pressed={law == chosen} on.click={on.pick(law)}>{law.label}</button>
    }
  </div>
}

pub view TimingSliders(shares: Timing, on.retime: Timing) {
  // A slide is measured from where it began, so a phase that it squeezes on the way springs back.
  var before_slide: Timing? = none

  fn slide(phase: Phase, degrees: Int) {
    start = @before_slide else shares
    @before_slide = start
    on.retime(start.resized(phase, degrees))
  }

  <div
    class="timing"
    on.change={@before_slide = none}
    on.pointerup={@before_slide = none}
    on.pointercancel={@before_slide = none}
  >
    for phase in timing.adjustable {
      <div class="phase-{phase.name}">
        <Slider
          label={phase.label}
          number={shares.degrees(phase)}
          unit="°"
          min={phase.shortest()}
          max={phase.longest()}
          on.slide={slide(phase, value)}
        />
      </div>
    }
    <div class="slider phase-rest">
      <span>"Rest"</span>
      <b>"{shares.rest}°"</b>
      <small>"What's left of 360°"</small>
    </div>
  </div>
}
