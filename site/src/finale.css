.awards { display: grid; gap: 1rem; grid-template-columns: repeat(auto-fit, minmax(11rem, 1fr)) }

.award {
  display: grid;
  gap: 0.25rem;
  align-content: start;
  justify-items: center;
  padding: 1.25rem 1rem;
  border-radius: 1.4rem;
  background: var(--selected);
  color: var(--primary-text);
  text-align: center;
  overflow-wrap: anywhere;
}

.award:nth-child(2) { background: var(--head-soft); color: var(--head-ink) }
.award:nth-child(3) { background: var(--belly-soft); color: var(--belly-ink) }
.award :global(svg) { width: 2rem; height: 2rem }
.award b { font-size: 1.3rem }
.award h3, .award small { margin: 0 }
.delete { color: var(--destructive) }
