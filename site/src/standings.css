.bars { display: flex; align-items: end; gap: 0.5rem; margin: 0; padding: 0; overflow-x: auto }
.bars li { display: grid; flex: 1 0 2.5rem; max-width: 7rem; gap: 0.2rem; margin: 0; text-align: center }
.bar { border-radius: 0.5rem; background: var(--primary) }
.bar.perfect { background: var(--head) }
.stats { grid-template-columns: repeat(3, auto); gap: 1rem }
.stats > div { padding: 0; border: 0 }
.stats dd { color: var(--primary-text); font-size: clamp(1.3rem, 5vw, 2.25rem) }
.badge.left { margin-inline-start: 0.25rem }
