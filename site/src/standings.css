.bars { display: flex; align-items: end; gap: 0.5rem; margin: 0; padding: 0; overflow-x: auto }
.bars li { display: grid; flex: 0 0 2.5rem; gap: 0.2rem; margin: 0; text-align: center }
.bar { border-radius: 0.5rem; background: var(--primary) }
.bar.perfect { background: linear-gradient(var(--head), var(--belly)) }
