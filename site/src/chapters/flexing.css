/* Three charts share about the room that two have in the other figures. */
figure > :global(.bench-charts) { --chart-height: 6.5rem }
figure :global(.rig) { max-width: 13rem }
.settings { display: grid; grid-template-columns: minmax(0, 1fr) minmax(0, 2fr); gap: 0.6rem 2rem }

@media (max-width: 50rem) {
  .settings { grid-template-columns: minmax(0, 1fr) }
}
