.choices { display: grid; grid-template-columns: repeat(5, minmax(0, 1fr)); gap: 0.75rem; margin-bottom: 1rem }
.choice { display: grid; grid-template-columns: minmax(0, 1fr); gap: 0.6rem; align-content: start; padding: 0.85rem; border: 1px solid var(--rule); border-radius: 0.7rem; cursor: pointer; font-weight: 400 }
.choice > * { grid-area: auto }
.choice:hover { background: var(--well) }
.choice:has(:checked) { background: var(--well); border-color: var(--follower); box-shadow: 0 0 0 1px var(--follower) }
.name { display: flex; align-items: center; gap: 0.5rem; font-weight: 600; font-size: 0.95rem }
.sketch { width: 100%; max-width: 12rem }
.sketch path { fill: none; stroke-width: 1.6; stroke-linecap: round }
.curve { stroke: var(--phase) }
.dwells { stroke: var(--rule) }
.sketch circle { fill: var(--follower) }

@media (max-width: 50rem) {
  .choices { grid-template-columns: repeat(auto-fit, minmax(16rem, 1fr)) }
  .choice { grid-template-columns: 6rem 1fr; gap: 0.3rem 1rem }
  .choice > .picture { grid-area: 1 / 1 / span 3 }
  .sketch { max-width: 9rem }
}
