header { display: grid; grid-template-columns: 5fr 6fr; gap: 0 3.5rem; align-items: center; padding-top: 2.5rem }
h1 { font-size: clamp(2.8rem, 6.4vw, 4.8rem); line-height: 1; letter-spacing: -0.02em; margin: 0 0 0.4em }
h1 em { display: inline-block; color: light-dark(#c2342f, var(--lost)); transform: translateY(-0.04em) rotate(-4deg) }
.kicker { font: 600 0.8rem var(--font-sans); letter-spacing: 0.14em; text-transform: uppercase; color: var(--primary-text) }
figure { display: grid; gap: 0.75rem }
.pair { display: grid; grid-template-columns: 1fr 1fr; gap: 1rem; text-align: center; font-weight: 600 }
.pair p { margin: 0.5rem 0 0 }

@media (max-width: 50rem) {
  header { grid-template-columns: minmax(0, 1fr); padding-top: 1.75rem }
  header figure { margin-block: 0.5rem 0 }
}
