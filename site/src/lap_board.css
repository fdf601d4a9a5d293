.own-rounds { --gap: 0.75rem }
.own-rounds [hidden] { display: none }
.own-rounds :global([role="tablist"]) { display: grid; grid-template-columns: repeat(3, 1fr); gap: 0; margin: 0 }
.own-rounds :global([role="tab"]) { justify-content: center; height: auto; padding: 0.3rem 0 }
.own-rounds :global([role="tabpanel"]) { margin: 0; padding: 0 }

.tab-label { display: grid; justify-items: center; line-height: 1.25 }
.tab-label small { display: flex; align-items: center; gap: 0.2rem; font-weight: 600 }
.your_turn { color: var(--head-ink) }
.done { color: var(--success) }

.lap-rounds { --gap: 0.6rem }
.lap-rounds > button { align-self: center; justify-self: center }

.in-play {
  display: flex;
  align-items: center;
  gap: 0.75rem;
  padding: 0.6rem 1rem;
  border: 1px solid var(--border);
  border-radius: 1.2rem;
}

.in-play > div { display: grid; flex: 1; min-width: 0; overflow-wrap: anywhere }
