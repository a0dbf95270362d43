@import "stet/look";

@palette { color: #e9a23b; gray: cool }

:root {
  --font-heading: "Iowan Old Style", Charter, "Palatino Linotype", Georgia, "Liberation Serif", serif;
  --font-sans: Inter, -apple-system, "Segoe UI", Roboto, Helvetica, Arial, sans-serif;

  --paper: light-dark(#f8f4ec, #0a111b);
  --ink: light-dark(#1d2733, #e4e9f0);

  /* A figure is dark in both themes, and each color in it means one thing throughout. */
  --panel: #122033;
  --raised: #1a2c45;
  --well: #0c1726;
  --rule: #2b3e57;
  --chalk: #eef4fb;
  --faint: #a3b4ca;
  --follower: #f2b25c;
  --good: #86e08a;
  --costly: #ff9f7a;
  --lost: #ff6161;
  --impact: #fff06a;
}

.phase-rise { --phase: #52d6b8 }
.phase-hold { --phase: #7fb4ff }
.phase-fall { --phase: #c7a4ff }
.phase-rest { --phase: #93a2b7 }

html, body { background: var(--paper); color: var(--ink) }
main { max-width: 72rem; margin: 0 auto; padding: 0 1.25rem 5rem }
main > section { margin-top: 5rem }

.prose { max-width: 41rem; margin-inline: auto; font: 1.22rem/1.55 var(--font-heading) }
.prose p { margin: 0 0 1em }
.prose h2 { font-size: 2.1rem; line-height: 1.15; margin: 0 0 0.6em }
.prose mark { padding: 0 0.25em; border-radius: 0.2em; color: var(--well) }
.rise-word { background: #52d6b8 }
.lost-word { background: #ff9c94 }
.impact-word { background: var(--impact) }
details.prose { padding: 0; border: 0 }
details.prose summary { font-size: inherit }
.prose .finding { padding: 0.2em 0 0.2em 0.9em; border-left: 4px solid var(--follower); font-style: italic }

.panel {
  margin: 2rem 0;
  padding: 1.5rem;
  border-radius: 1rem;
  background: var(--panel);
  color: var(--chalk);
  font-variant-numeric: tabular-nums;
}

:where(.panel button:not(.primary, .ghost, .link, th *)) { background: var(--well); border-color: var(--rule) }
:where(.panel button:not(.primary, .link, th *, :disabled):hover) { background: var(--rule) }

/* A bench has the cam on the left and its charts on the right. Its other rows span both. */
.bench { display: grid; grid-template-columns: minmax(0, 4fr) minmax(0, 7fr); gap: 1.1rem 1.5rem; align-items: center }
.bench > * { grid-column: 1 / -1 }
.bench > .bench-machine { grid-column: 1; display: grid; gap: 0.5rem }
.bench > .bench-charts { grid-column: 2; margin-inline: 2.5rem 0.75rem }

.two-up { display: grid; grid-template-columns: repeat(2, minmax(0, 1fr)); gap: 0 min(2rem, 3vw) }
.caption { color: var(--faint); font-size: 0.85rem; margin: 0 }

@media (max-width: 50rem) {
  main > section { margin-top: 3.5rem }
  .prose { font-size: 1.12rem }
  .prose h2 { font-size: 1.7rem }
  .panel { margin-inline: -0.85rem; padding: 1rem }
  .bench { grid-template-columns: minmax(0, 1fr) }
  .bench > .bench-charts { grid-column: 1; margin-left: 2rem }
}

/* A theme's forced colors would replace a drawing's dark backdrop but not its light lines. So a
   drawing keeps all of its own, and the words and controls round it take the theme's. */
@media (forced-colors: active) {
  figure .drawing { forced-color-adjust: none; background: var(--well); box-shadow: 0 0 0 4px var(--well) }
}
