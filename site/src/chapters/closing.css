figure.panel { max-width: 50rem; margin-inline: auto; --border: var(--rule); --muted-foreground: var(--faint) }
figure :global(:is(div, table, thead, tr, th, td)) { background: transparent }
figcaption.caption { margin-top: 0.9rem }
.impact { color: var(--impact) }
.prose .small-print { margin-top: 3rem; padding-top: 1.25rem; border-top: 1px solid var(--border); font: 0.88rem/1.55 var(--font-sans); color: var(--muted-foreground) }
