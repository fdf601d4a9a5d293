.games { display: grid; gap: 0.75rem; margin: 0; padding: 0; list-style: none }
.games a { display: flex; align-items: center; gap: 1rem; color: inherit; text-decoration: none }
.games a:hover { border-color: var(--primary) }
.games a > div { display: grid; flex: 1; gap: 0.25rem; min-width: 0 }
.your-turn { background: var(--primary); color: var(--primary-foreground); font-weight: 700 }
