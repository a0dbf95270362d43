.charts { position: relative; font-size: 0.8rem; color: var(--faint) }
.phase-bar { display: flex; height: 1.75rem; border-radius: 0.3rem; overflow: hidden }
.phase-bar div { container-type: inline-size; display: grid; place-items: center; background: var(--phase); color: var(--well); font-weight: 600 }
@container (max-width: 3rem) { .phase-bar span { display: none } }

/* The knobs' track lies over the phase bar. */
.knobs { position: relative; height: 3.65rem; margin-bottom: -1.75rem }

/* There a name also needs room for half a knob and its ring on each side. "Return" is the long one. */
@container (max-width: calc(4ch + 1.2rem + 6px)) { .knobs + .charts .phase-bar span { display: none } }
@container (max-width: calc(6ch + 1.2rem + 6px)) { .knobs + .charts .phase-bar .phase-fall span { display: none } }

.heading { display: flex; justify-content: space-between; gap: 0.5rem; margin: 0.8rem 0 0.35rem; white-space: nowrap }
.heading b { color: var(--chalk); font-size: 0.95rem }
.summary { color: var(--chalk); font-size: 0.95rem }
.alarming { color: var(--impact) }
.paper { position: relative; height: var(--chart-height, 7rem); background: var(--well) }
.tick { position: absolute; right: calc(100% + 0.5rem); transform: translateY(-50%); font-size: 0.72rem }
.angles { position: relative; height: 1.5rem }
.angles span { position: absolute; top: 0.3rem; transform: translateX(-50%) }
.playhead { position: absolute; top: 1.75rem; bottom: 1.5rem; border-left: 1px solid var(--follower); opacity: 0.55; pointer-events: none }

svg { display: block; width: 100%; height: 100% }
path { fill: none; vector-effect: non-scaling-stroke; stroke-linejoin: round }
.wash { fill: var(--phase); opacity: 0.09 }
.grid { stroke: var(--rule); stroke-width: 0.6 }
.zero { stroke: var(--faint) }
.line-main { stroke: var(--chalk); stroke-width: 2 }
.area-main { fill: var(--chalk); opacity: 0.1 }
.line-ghost { stroke: var(--faint); stroke-width: 1.2; stroke-dasharray: 4 4 }
.line-flight { stroke: var(--follower); stroke-width: 2 }
.line-pull { stroke: var(--lost); stroke-width: 2; stroke-dasharray: 3 3 }
.area-pull { fill: var(--lost); opacity: 0.45 }
.lost { fill: var(--lost); opacity: 0.24 }
.lost-edges { stroke: var(--lost); stroke-width: 1 }

.impact { position: absolute; width: 2px; margin-left: -1px; background: var(--impact); color: var(--impact) }
.impact::before { content: ""; position: absolute; left: -5px; border: 6px solid transparent }
.impact span { position: absolute; left: 9px; font-size: 0.7rem; font-weight: 600 }

/* One label is enough for each direction, and more would overlap. */
.impact-upward ~ .impact-upward span, .impact-downward ~ .impact-downward span { display: none }
.impact .before { left: auto; right: 9px }
.impact-upward, .impact-upward span { top: 0 }
.impact-downward, .impact-downward span { bottom: 0 }
.impact-upward::before { top: -10px; border-bottom: 10px solid var(--impact) }
.impact-downward::before { bottom: -10px; border-top: 10px solid var(--impact) }

@media (max-width: 50rem) {
  .paper { height: calc(var(--chart-height, 7rem) * 0.68) }
  .heading { margin-left: -2rem }
  .heading b, .summary { font-size: 0.82rem }
}

@media (forced-colors: active) {
  /* The backdrop reaches as far as an arrow's head. */
  .chart .paper { margin-block: 12px; box-shadow: 0 -5px 0 7px var(--well), 0 5px 0 7px var(--well) }
  .tick { forced-color-adjust: auto; margin-right: 2px }
  .playhead { forced-color-adjust: none }
  .phase-bar { border-radius: 0 }
  .phase-bar div { outline: 1px solid; outline-offset: -1px }

  /* These knobs have no drawing behind them. */
  .knobs > :global(.knob) { forced-color-adjust: none; background: CanvasText; color: Canvas; box-shadow: 0 0 0 3px Canvas }
}
