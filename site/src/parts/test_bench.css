.bench-charts { --chart-height: 9rem }
.legend { display: flex; flex-wrap: wrap; gap: 0.2rem 1.5rem; margin-top: 0.4rem }
.legend span::before { content: ""; display: inline-block; width: 1rem; margin-right: 0.4rem; vertical-align: middle; border-radius: 2px }
.key-lost::before { height: 0.6rem; background: var(--lost) }
.key-flight::before { height: 2px; background: var(--follower) }
.key-ghost::before { border-top: 2px dashed var(--faint) }

/* These keep room for the words about several turns, so that no slider moves when they come. */
.caption.one-turn::after { content: " Turn 1 of 2."; visibility: hidden }
.key-flight.one-turn::after { content: ", over 2 turns"; visibility: hidden }

/* A smaller machine lets a phone show a slider and the charts that it changes at the same time. */
@media (max-width: 50rem) {
  div.bench-machine { grid-template-columns: min(45%, 13rem) minmax(0, 1fr); grid-template-rows: 1fr 1fr; align-items: end }
  .bench-machine > :global(.rig) { grid-row: span 2 }
  .bench-machine .caption { align-self: start }
}

/* A key is the color that it is in the charts, on a patch of their backdrop. */
@media (forced-colors: active) {
  .legend span::before { forced-color-adjust: none; box-shadow: 0 0 0 3px var(--well) }
  .key-flight::before { height: 4px }
  .key-ghost::before { background: var(--well) }
}
