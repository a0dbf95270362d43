// Charts over one turn of the cam. The curves are SVG that stretches to fit, and the words are
// HTML, so that they stay the same size on a phone.
import ../drawing/outline { degrees_at }
import ../drawing/plots { Plot }
import ../rules/timing { Phase, Timing }
import ./dragging { Knob, drag }

// How far across a chart an angle is, from 0 to 100.
pub fn percent(degrees: F64) -> F64 { (degrees / 3.6).round_to(3) }

// Charts that share one axis of angles, with a line at the step that the cam has reached.
pub view Charts(plots: [Plot], shares: Timing, step: Int) {
  <div class="charts">
    <PhaseBar shares={shares}/>
    for plot in plots key plot.title { <Chart plot={plot} shares={shares}/> }
    <div class="angles" aria-hidden="true">
      for degrees in 0..=360 by 90 {
        <span style.left="{percent(F64(degrees))}%">"{degrees}°"</span>
      }
    </div>
    <div class="playhead" style.left="{percent(degrees_at(step))}%"></div>
  </div>
}

// The same, with knobs to drag the end of each phase by.
pub view AdjustableCharts(plots: [Plot], shares: Timing, step: Int, on.retime: Timing) {
  live gesture = drag(shares, on.retime: on.retime(value))

  <div class="knobs" on.pointermove={@gesture.move_to(event.x / event.width * 360.0, event)}>
    for phase in timing.adjustable {
      <Knob
        phase={phase}
        gesture={@gesture}
        left={percent(F64(shares.end(phase)))}
        top={if phase == :rise { 28.0 } else { 76.0 }}
      />
    }
  </div>
  <Charts plots={plots} shares={shares} step={step}/>
}

view PhaseBar(shares: Timing) {
  <div class="phase-bar" aria-hidden="true">
    for phase in Phase.all {
      <div class="phase-{phase.name}" style.width="{percent(F64(shares.degrees(phase)))}%">
        <span>{phase.label}</span>
      </div>
    }
  </div>
}

view Chart(plot: Plot, shares: Timing) {
  scale = plot.scale()

  <div class="chart chart-{plot.name}">
    <div class="heading">
      <span><b>{plot.title}</b> " in {plot.unit}"</span>
      <span class="summary" class.alarming={plot.is_alarming}>{plot.summary}</span>
    </div>
    <div class="paper drawing">
      for i, tick in scale.ticks() key i {
        <span class="tick" aria-hidden="true" style.top="{scale.depth(tick)}%">{tick}</span>
      }
      <svg
        viewBox="0 0 360 100"
        preserveAspectRatio="none"
        role="img"
        aria-label="{plot.title} over one turn, {plot.summary}"
      >
        for phase in Phase.all {
          <rect
            class="wash phase-{phase.name}"
            x={shares.start(phase)}
            width={shares.degrees(phase)}
            height="100"
          />
        }
        for i, tick in scale.ticks() key i {
          <path class="grid" class.zero={tick == 0.0} d="M0,{scale.depth(tick)}H360"/>
        }
        for span in plot.lost key span.first {
          <rect
            class="lost"
            x={degrees_at(span.first)}
            width={degrees_at(span.last - span.first)}
            height="100"
          />
          // A span of one step has no width, so only these edges show it.
          <path
            class="lost-edges"
            d="M{degrees_at(span.first)},0V100M{degrees_at(span.last)},0V100"
          />
        }
        for curve in plot.traces {
          if curve.pen is :main | :pull {
            <path class="area-{curve.pen.name}" d={curve.area(scale)}/>
          }
          <path class="line line-{curve.pen.name}" d={curve.line(scale)}/>
        }
      </svg>
      // An impact's arrow runs off the chart, whatever the scale.
      for impact in plot.impacts key (impact.step, impact.direction) {
        zero = scale.depth(0.0)
        <span
          class="impact impact-{impact.direction.name}"
          role="img"
          aria-label="Impact at {degrees_at(impact.step)}°"
          style.left="{percent(degrees_at(impact.step))}%"
          style.height="{if impact.direction == :upward { zero } else { 100.0 - zero }}%"
        >
          <span class.before={degrees_at(impact.step) > 300.0}>"impact"</span>
        </span>
      }
    </div>
  </div>
}
