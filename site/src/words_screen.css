.pool { display: flex; flex-wrap: wrap; gap: 0.5rem; margin: 0; padding: 0; list-style: none }

.pool li {
  display: flex;
  align-items: center;
  margin: 0;
  padding-inline: 0.8rem 0.15rem;
  border-radius: 2rem;
  background: var(--selected);
  font-weight: 600;
}

.count {
  flex: none;
  min-width: 1.4rem;
  margin-inline-start: 0.4rem;
  padding-inline: 0.35rem;
  border-radius: 1rem;
  background: var(--card);
  color: var(--primary-text);
  font-size: 0.85rem;
  text-align: center;
}

.pool button { border-radius: 50% }
.card { --gap: 0.75rem; gap: 0.75rem }
aside button { justify-content: start; width: 100%; margin: 0 }
