.playback { display: flex; align-items: center; gap: 0.75rem }
.track { flex: 1; min-width: 0; accent-color: var(--faint) }
button { border-radius: 50% }
.angle { width: 2.6em; text-align: right; color: var(--faint) }
