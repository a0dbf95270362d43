/* Three charts share about the room that two have in the other figures. */
figure > :global(.bench-charts) { --chart-height: 6.5rem }
figure :global(.rig) { max-width: 13rem }
.settings { display: grid; grid-template-columns: minmax(0, 1fr) minmax(0, 2fr); gap: 0.6rem 2rem }

/* The shakes have a row and a width of their own, so that no slider moves as their digits change. */
figure :global(li:has(.shakes)) { flex-basis: 100%; flex-wrap: wrap }
.shakes { display: grid; grid-template-columns: repeat(3, minmax(0, 9.5rem)); margin-left: 1rem; color: var(--chalk); white-space: nowrap }
.shakes small { color: var(--faint); font-size: inherit }

@media (max-width: 50rem) {
  figure :global(.checklist ul) { font-size: 0.72rem; row-gap: 0.15rem }
  figure :global(li:has(.shakes)) { grid-column: 1 / -1; row-gap: 0.1rem }
  .shakes { flex-basis: 100%; margin-left: 0 }
  .shakes small { display: block }
  .settings { grid-template-columns: minmax(0, 1fr) }
}
