.head { --side: var(--head); --side-soft: var(--head-soft); --side-ink: var(--head-ink) }
.belly { --side: var(--belly); --side-soft: var(--belly-soft); --side-ink: var(--belly-ink) }

.panel {
  display: flex;
  flex-direction: column;
  gap: 0.75rem;
  min-width: 0;
  padding: 1rem;
  border-radius: 1.4rem;
  background: var(--side-soft);
}

header { display: flex; flex-wrap: wrap; align-items: center; gap: 0.25rem 0.6rem; margin: 0; color: var(--side-ink) }
header > div { flex: 1 1 5.5rem; min-width: 0 }
header :global(svg) { width: 1.75rem; height: 1.75rem }
h3 { font-size: 1.05rem; line-height: 1.2 }
header p { font-size: 0.9rem; overflow-wrap: anywhere }
.progress { font-size: 0.85rem; font-weight: 700 }

.panel > :global(button) { margin: 0 }

/* These also style the list that a guesser drags, which is drawn by extra/sortable. */
.panel :global(.tiles) { display: grid; gap: 0.5rem; margin: 0; padding: 0; list-style: none }

.panel :global(.tiles > li) {
  display: flex;
  align-items: center;
  gap: 0.6rem;
  min-height: var(--tile-height, 3rem);
  margin: 0;
  padding: 0.35rem 0.8rem;
  border: 0;
  border-radius: 0.8rem;
  background: var(--card);
  box-shadow: 0 2px 0 color-mix(in oklab, var(--side) 35%, transparent);
}

.panel .tiles > .target { background: var(--side); color: var(--on-side) }
.word { flex: 1; min-width: 0; font-size: 1.15rem; font-weight: 700; overflow-wrap: anywhere }

.rank {
  display: grid;
  flex: none;
  place-items: center;
  width: 1.6rem;
  height: 1.6rem;
  border-radius: 50%;
  background: var(--side-soft);
  color: var(--side-ink);
  font-size: 0.9rem;
  font-weight: 800;
}

.face-down {
  display: grid;
  flex: 1;
  gap: 0.25rem;
  place-content: center;
  justify-items: center;
  min-height: 8rem;
  border-radius: 0.8rem;
  background: repeating-linear-gradient(
    -45deg,
    color-mix(in oklab, var(--side) 16%, transparent) 0 0.7rem,
    transparent 0.7rem 1.4rem
  );
  color: var(--side-ink);
  font-weight: 600;
}

@media (width < 36rem) {
  .panel { gap: 0.5rem; padding: 0.65rem }
  .panel :global(.tiles) { gap: 0.35rem }
  .panel :global(.tiles > li) { gap: 0.4rem; min-height: 1.9rem; padding: 0.1rem 0.5rem }
  .panel.mine :global(.tiles > li) { min-height: 2.9rem }
  .word { font-size: 0.95rem }
  .mine .word { font-size: 1.15rem }
  .rank { width: 1.25rem; height: 1.25rem; font-size: 0.8rem }
  .face-down { min-height: 4.5rem }
}
