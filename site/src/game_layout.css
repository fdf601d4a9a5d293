nav { display: flex; gap: 0.25rem; overflow-x: auto }

nav a {
  padding: 0.45rem 0.9rem;
  border-radius: 2rem;
  color: var(--muted-foreground);
  font-weight: 600;
  text-decoration: none;
}

nav a:hover { color: var(--foreground) }
nav a[aria-current] { background: var(--selected); color: var(--primary-text) }

@media (width < 30rem) {
  header { gap: 0.4rem; margin-block: -0.75rem 0.75rem }
  hgroup { display: flex; flex-flow: row wrap; align-items: baseline; gap: 0 0.6rem }
  hgroup h1 { font-size: 1.25rem }
  hgroup p { margin: 0; font-size: 0.9rem }
  nav { flex: 1 0 100%; gap: 0 }
  nav a { flex: 1; padding-inline: 0.5rem; font-size: 0.9rem; text-align: center }
}

.dot {
  display: inline-block;
  width: 0.5rem;
  height: 0.5rem;
  margin-inline-start: 0.35rem;
  border-radius: 50%;
  background: var(--head);
  vertical-align: middle;
}
