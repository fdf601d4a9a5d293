.history, .past-lap { --gap: 0.6rem }
.past-lap { padding: 0.4rem; border: 0; border-radius: 1.6rem; background: var(--selected) }
.past-lap hgroup { padding: 0.5rem 1rem 0 }

details {
  padding: 0.5rem 1rem;
  border: 1px solid var(--border);
  border-radius: 1.2rem;
  background: var(--card);
}

details > .stack { --gap: 0.75rem; padding-block: 0.5rem }
summary { display: flex; align-items: center; gap: 0.75rem }
.headline { display: grid; flex: 1; min-width: 0; overflow-wrap: anywhere }
.headline b { font-size: 1.1rem }
.called-off { padding: 0.6rem 1rem; border: 1px dashed var(--border); border-radius: 1.2rem }
