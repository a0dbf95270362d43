.rig { position: relative; container-type: inline-size; display: block; width: 100%; max-width: 19rem; margin-inline: auto }
svg { display: block; width: 100% }
.cam { fill: #35506f; stroke: var(--chalk); stroke-width: 0.9; stroke-linejoin: round }
.band { fill: none; stroke: var(--phase); stroke-width: 3 }
.base-circle { fill: none; stroke: var(--faint); stroke-width: 0.35; stroke-dasharray: 2 2 }
.hub { fill: #4d6b8f; stroke: var(--faint); stroke-width: 0.4 }
.bore { fill: var(--well) }
.lost { fill: none; stroke: var(--lost); stroke-width: 3; stroke-linecap: round }
.follower { fill: var(--follower) }
.spring { fill: none; stroke: var(--chalk); stroke-linejoin: round; stroke-linecap: round }
.frame { fill: var(--rule) }
.flash { fill: var(--impact) }
.gap { fill: none; stroke: var(--follower); stroke-width: 0.5; stroke-dasharray: 1.2 1.2 }
.gap-size { position: absolute; translate: 0 -100%; color: var(--follower); font-size: max(11px, 5cqw); line-height: 1.1; text-align: left; text-shadow: 0 0 2px var(--panel), 0 0 2px var(--panel), 0 0 2px var(--panel) }
.gap-size span { display: inline-block }
