.slider { display: grid; grid-template-columns: 1fr auto; gap: 0.2rem 0.5rem; align-items: baseline; align-content: start; font-size: 0.95rem }
.slider > * { grid-area: auto }
.slider span { color: var(--phase, var(--chalk)); font-weight: 600 }
.slider b { font-size: 1.15rem; font-weight: 600 }
.slider small { grid-column: 1 / -1; color: var(--faint); font-size: 0.85rem }
.slider .track { grid-column: 1 / -1; width: 100%; margin: 0 }

.timing { display: grid; grid-template-columns: repeat(4, minmax(0, 1fr)); gap: 0.6rem 2rem }

.law-picker { display: flex; flex-wrap: wrap; gap: 0.4rem }
.law-picker button { border-radius: 2rem }
.law-picker button[aria-pressed="true"] { background: var(--chalk); color: var(--well) }

@media (max-width: 50rem) {
  :global(.two-up) > .slider > * { grid-column: 1 / -1 }
  .timing { grid-template-columns: repeat(2, minmax(0, 1fr)); column-gap: 1.25rem }
}

@media (forced-colors: active) {
  .law-picker button[aria-pressed="true"] { background: Highlight; color: HighlightText }
}
