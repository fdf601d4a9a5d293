.verdict { display: flex; flex-wrap: wrap; align-items: center; gap: 1rem }
.verdict hgroup { flex: 1 1 12rem }
.sum b { white-space: nowrap }
.verdict h2 { font-size: 1.6rem }

.points {
  display: grid;
  place-content: center;
  width: 5.5rem;
  height: 5.5rem;
  border-radius: 50%;
  background: var(--selected);
  color: var(--primary-text);
  font-size: 0.85rem;
  font-weight: 700;
  text-align: center;
}

.points b { font: 800 2.6rem/1 var(--font-heading) }
.points.perfect { background: var(--head); color: var(--on-side) }

@media (prefers-reduced-motion: no-preference) {
  .points { animation: pop 0.5s cubic-bezier(0.3, 1.8, 0.5, 1) }
}

@keyframes pop {
  from { transform: scale(0.4) rotate(-20deg) }
}
