.desk { display: grid; grid-template-columns: minmax(0, 1fr) 14rem; gap: 0.9rem 2rem; align-items: center; padding: 1.1rem 1.25rem 0.5rem; border-radius: 0.7rem; background: var(--raised) }
.question { grid-column: 1 / -1 }
.verdict { margin: 0 0 0.2rem; font: 600 1.4rem/1.25 var(--font-heading) }
.row { margin-bottom: 0.6rem }

/* The margin is half a slider's thumb, so that a pin lines up with the thumb's middle. */
.ruler { position: relative; height: 2.2rem; margin-inline: 0.5rem; font-size: 0.78rem; font-weight: 600; line-height: 1 }
.jump-zone { position: absolute; right: 0; height: 3px; background: var(--lost) }
.pin { position: absolute; translate: -50% }
.pin::before { content: ""; display: block; width: 2px; height: 0.45rem; margin-inline: auto; background: currentColor }
.answer { color: var(--lost) }
.guess::before { height: 1.25rem; opacity: 0.6 }

@media (max-width: 50rem) {
  .desk { grid-template-columns: minmax(0, 1fr); row-gap: 0.4rem }

  /* This leaves room for the longest verdict, so that the slider doesn't move when it comes. */
  .verdict { font-size: 1.1rem; min-height: 3.75em }
}
