.instruction { font-size: 1.4rem }
.brief { font-size: 1.1rem; overflow-wrap: anywhere }
.to-head { color: var(--head-ink) }
.to-belly { color: var(--belly-ink) }
form { max-width: none; margin: 0 }
.fields { display: grid; gap: 1rem; align-items: start }
.fields :global(input) { min-height: 3rem }
.fields .clue-field { font-size: 1.3rem; font-weight: 700 }
.fields button { margin: 0 }

@media (width >= 48rem) {
  .fields { grid-template-columns: 2fr 3fr auto }
  .fields button { margin-top: calc(1.5rem + 6px) } /* This lines it up with the fields. */
}

.call-off { font-size: 0.9rem; text-align: center }

.clue {
  display: grid;
  gap: 0.15rem;
  padding: 1.1rem;
  border-radius: 1.4rem;
  background: #4d2790;
  color: #fff;
  text-align: center;
  overflow-wrap: anywhere;
}

.clue p, .clue q { color: #e2d5fb }
.clue q { font-style: italic }
.clue strong { font: 800 clamp(2rem, 7vw, 3rem) / 1.15 var(--font-heading) }

/* On a laptop, the clue's field has to fit on the screen with both lists. */
@media (width >= 36rem) and (height < 56rem) {
  .giving { --gap: 0.75rem; --tile-height: 2.25rem }
  form.card { gap: 0.5rem; padding-block: 0.9rem }
}

/* On a phone, the clue's field and the lock button have to fit on the screen with their words. */
@media (width < 36rem) {
  .board { --gap: 0.5rem }
  .instruction { font-size: 1rem }
  .board .clue { gap: 0; padding: 0.4rem 1rem }
  form.card { gap: 0.4rem; padding: 0.65rem }
  .brief { font-size: 0.95rem; line-height: 1.3 }
  .fields { gap: 0.4rem }
  .fields :global(input) { min-height: 2.5rem }

  /* A guesser's own list comes first and gets the whole width. */
  .guessing { grid-template-columns: 1fr }
  .guessing :global(.mine) { order: -1 }
}
