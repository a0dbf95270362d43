.knob { position: absolute; z-index: 1; display: grid; place-items: center; width: 1.2rem; aspect-ratio: 1; translate: -50% -50%; border-radius: 50%; background: var(--phase); color: var(--well); box-shadow: 0 0 0 3px var(--panel); font-size: 1.1rem; cursor: grab; touch-action: none; user-select: none }

/* This makes a knob easier to catch than it looks. */
.knob::after { content: ""; position: absolute; inset: -0.45rem; border-radius: 50% }
.knob.phase-rise { width: 2rem }
.knob:hover, .held { box-shadow: 0 0 0 3px var(--chalk) }
.held { cursor: grabbing }
