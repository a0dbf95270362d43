.curtain { display: grid; place-content: center; justify-items: center; gap: 1rem; min-height: 14rem; text-align: center; font-size: 1.05rem }
.trade { min-height: 6.2rem; padding: 0.8rem 1rem; border-radius: 0.7rem; background: var(--raised) }
.gain { --tone: var(--good) }
.cost { --tone: var(--costly) }
.hopeless { --tone: var(--lost) }
.amount { margin: 0.1rem 0 0.4rem; font-size: 1.6rem; font-weight: 600; line-height: 1.25; color: var(--tone) }
.amount small { display: inline-block; font-size: 0.9rem; font-weight: 400; color: var(--chalk) }
.bar { position: relative; height: 0.5rem; border-radius: 0.25rem; background: var(--well) }
.bar span { display: block; height: 100%; border-radius: inherit; background: var(--tone) }
.bar i { position: absolute; inset-block: -0.2rem; border-left: 2px solid var(--chalk) }

@media (max-width: 50rem) {
  .trade { padding: 0.6rem }
  .amount { font-size: 1.25rem; line-height: 1.1 }
}
