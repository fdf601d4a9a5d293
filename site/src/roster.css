.card { --gap: 0.8rem }
.roster { display: grid; gap: 0.6rem; margin: 0; padding: 0; list-style: none }
.roster li { display: flex; align-items: center; gap: 0.7rem; margin: 0 }
.roster li > div { display: grid; flex: 1; min-width: 0; line-height: 1.25; overflow-wrap: anywhere }
.roster small { font-weight: 600 }
.gives { color: var(--primary-text) }
.pats { color: var(--head-ink) }
.rubs { color: var(--belly-ink) }
.total { font-size: 1.2rem; font-weight: 800; font-variant-numeric: tabular-nums }

.together {
  display: flex;
  justify-content: space-between;
  padding-top: 0.8rem;
  border-top: 1px solid var(--border);
}
