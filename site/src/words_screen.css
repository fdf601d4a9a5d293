.pool { display: flex; flex-wrap: wrap; gap: 0.5rem; margin: 0; padding: 0; list-style: none }

.pool li {
  display: flex;
  align-items: center;
  margin: 0;
  padding-inline: 0.8rem 0.15rem;
  border-radius: 2rem;
  background: var(--selected);
  font-weight: 600;
}

.pool button { border-radius: 50% }
.card { --gap: 0.75rem; gap: 0.75rem }
aside button { justify-content: start; width: 100%; margin: 0 }
