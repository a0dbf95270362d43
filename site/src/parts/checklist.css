.checklist { display: flex; flex-wrap: wrap; align-items: center; gap: 0.5rem 1rem; padding: 0.8rem 1.25rem; border-radius: 0.7rem; background: var(--raised); transition: background 0.3s }
.checklist p { width: 5.5rem; margin: 0; font: 600 1.4rem var(--font-heading); white-space: nowrap }
.filled { background: #17482f; box-shadow: 0 0 0 2px var(--good) }
ul { flex: 1 1 18rem; display: flex; flex-wrap: wrap; justify-content: space-between; gap: 0.3rem 1rem; margin: 0; padding: 0; list-style: none }
li, li span { display: flex; align-items: center; gap: 0.35rem; margin: 0 }
.met { color: var(--good) }
.unmet { color: var(--costly) }

@media (max-width: 50rem) {
  .checklist { position: sticky; top: 0.25rem; z-index: 2; padding: 0.5rem 0.75rem; row-gap: 0.2rem }
  ul { display: grid; grid-template-columns: auto auto; font-size: 0.8rem; column-gap: 0.3rem }

  /* A browser scrolls the focus into view without minding what's over it. This is room for the
     tallest checklist, which is under 13rem, and for a slider's label. */
  .checklist ~ :global(* :is(a, button, input)) { scroll-margin-top: 15rem }
}
