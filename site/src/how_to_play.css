.hero, .rules { display: grid; gap: 2rem 4rem; align-items: center; grid-template-columns: minmax(0, 1fr) }
.hero { padding-block: 1rem 2rem }
.hero h1 { font-size: clamp(2.5rem, 8vw, 4rem); line-height: 1 }
.hero .pitch { max-width: 32rem; color: var(--muted-foreground); font-size: 1.25rem }
h2 { font-size: 1.8rem }
.example { --gap: 0.75rem }

@media (width >= 52rem) {
  .hero, .rules { grid-template-columns: 1fr 1fr }
}

ol { display: grid; gap: 1.5rem; margin: 0; padding: 0; list-style: none; counter-reset: step }
li { position: relative; margin: 0; padding-inline-start: 3.25rem; counter-increment: step }
li b { display: block; font-size: 1.15rem }

li::before {
  content: counter(step);
  position: absolute;
  inset-inline-start: 0;
  width: 2.25rem;
  border-radius: 50%;
  background: var(--selected);
  color: var(--primary-text);
  font-weight: 800;
  line-height: 2.25rem;
  text-align: center;
}
