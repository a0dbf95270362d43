.dial { position: relative; width: 100%; max-width: 26rem; margin-inline: auto; user-select: none }
svg { display: block; width: 100% }
.ghost-cam { fill: none; stroke: var(--faint); stroke-width: 0.6; stroke-dasharray: 2.4 2.4 }
.graduation { stroke: var(--rule); stroke-width: 0.7 }
.ring { fill: none; stroke: var(--phase); stroke-width: 4 }
.spoke { stroke: var(--phase); stroke-width: 0.5 }
.tip { fill: var(--follower) }
text { fill: var(--phase); font-size: 9.5px; font-weight: 600; text-anchor: middle; dominant-baseline: central }

@media (max-width: 50rem) {
  .dial { max-width: 17rem }
}
