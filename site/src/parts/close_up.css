.close-up { grid-column: 1 / -1; font-size: 0.95rem }
.heading { display: flex; justify-content: space-between; gap: 0.5rem; margin: 0.3rem 0 0.35rem; white-space: nowrap }
.window { position: relative; height: 8rem; overflow: clip; background: var(--well) }
svg { display: block; width: 100%; height: 100% }
path { vector-effect: non-scaling-stroke }
.limit { stroke: var(--rule) }
.seal-line { stroke: var(--faint); stroke-dasharray: 5 4 }
.lever { fill: none; stroke: var(--chalk); stroke-width: 4 }
.rod { fill: var(--follower) }
.jaw { fill: var(--chalk) }
.window span { position: absolute; font-size: 0.72rem; line-height: 1; white-space: nowrap }
.jaw-name { left: 54%; translate: -50% -55%; color: var(--well); font-weight: 600 }
.mark { right: 0; padding: 0 0.35rem; translate: 0 -50%; background: var(--well); color: var(--faint) }

@media (max-width: 62rem) {
  .close-up { font-size: 0.82rem }
}
