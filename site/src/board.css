.instruction { font-size: 1.4rem }
.brief { font-size: 1.1rem; overflow-wrap: anywhere }
.to-head { color: var(--head-ink) }
.to-belly { color: var(--belly-ink) }
.clue-field { min-height: 3.25rem; font-size: 1.5rem; font-weight: 700 }
.call-off { font-size: 0.9rem; text-align: center }

.clue {
  display: grid;
  gap: 0.15rem;
  padding: 1.1rem;
  border-radius: 1.4rem;
  background: #4d2790;
  color: #fff;
  text-align: center;
  overflow-wrap: anywhere;
}

.clue p, .clue q { color: #e2d5fb }
.clue q { font-style: italic }
.clue strong { font: 800 clamp(2rem, 7vw, 3rem) / 1.15 var(--font-heading) }
