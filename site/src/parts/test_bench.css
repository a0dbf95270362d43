.bench-charts { --chart-height: 9rem }
.legend { display: flex; flex-wrap: wrap; gap: 0.2rem 1.5rem; margin-top: 0.4rem }
.legend span::before { content: ""; display: inline-block; width: 1rem; margin-right: 0.4rem; vertical-align: middle; border-radius: 2px }
.key-lost::before { height: 0.6rem; background: var(--lost) }
.key-flight::before { height: 2px; background: var(--follower) }
.key-ghost::before { border-top: 2px dashed var(--faint) }
