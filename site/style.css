@import "stet/look";

@palette { color: #6d3bb8; gray: warm }

/* The head list is always orange and the belly list teal. Purple is for what serves them both. */
:root {
  --radius: 14px;
  --font-size: 16px;
  --spacing: 4.75px;
  --font-heading: ui-rounded, "SF Pro Rounded", "Nunito", "Arial Rounded MT Bold", var(--font-sans);
  --head: #ff9257;
  --head-soft: light-dark(#ffeee2, #38241a);
  --head-ink: light-dark(#9c3a06, #ffb68d);
  --belly: #2cc0b3;
  --belly-soft: light-dark(#dff6f3, #14302e);
  --belly-ink: light-dark(#06625b, #7fe0d7);
  --on-side: #241409;
  --limb: light-dark(#43266f, #b9a0ec);
  --paper: light-dark(#fffaf2, #171412);
}

body { background: var(--paper) }
h1, h2, h3 { font-weight: 800 }

/* A name or a word can be wider than a phone. */
h1, h2, h3, p, li { overflow-wrap: anywhere }

/* Nearly everything here is spaced by its container's gap. */
.card p, .stack p, .stack h3 { max-width: none; margin-block: 0 }
.card { background: var(--card) }
.list > li { align-items: center }
.shell > header { background: var(--paper) }
.shell > header > .row { --gap: 0px; flex-wrap: nowrap }
.shell main.flow:has(> .reading) { max-width: 38rem }

/* A small heading over a larger one. */
.eyebrow {
  color: var(--muted-foreground);
  font-size: 0.8rem;
  font-weight: 700;
  letter-spacing: 0.08em;
  text-transform: uppercase;
}

/* A card with one thing to say, in its middle. */
.centered { align-items: center; justify-items: center; padding-block: 2rem; text-align: center }
.centered > * { align-self: center; justify-self: center; margin-inline: auto }
.centered h2 { font-size: 1.6rem }
.refusal { width: min(100%, 38rem); margin: 2rem auto }
.mascot { width: 9rem; height: 9rem }

/* The button that moves the game on. */
.big { min-height: 3rem; padding-inline: 1.5rem; font-size: 1.1rem; font-weight: 700 }

/* A round's two lists, side by side. */
.hands { display: grid; gap: clamp(0.5rem, 2vw, 1rem); grid-template-columns: 1fr 1fr }

/* A main column, and a narrower one that goes under it on a phone. */
.with-aside { display: grid; gap: 1.5rem; grid-template-columns: minmax(0, 1fr); align-items: start }

@media (width >= 60rem) {
  .with-aside { grid-template-columns: minmax(0, 1fr) 19rem }
}

.sign-in { width: 100%; max-width: 24rem; margin-inline: auto }
.sign-in button { width: 100%; margin: 0 }
.sign-in form > a { justify-self: center }
.signed-out { visibility: hidden }
.sign-in-again { width: 26rem; border: 0; background: none; box-shadow: none }
.sign-in-again[open] { display: grid; gap: 1rem }
.sign-in-again > .row { order: -1 }
.sign-in-again::backdrop { background: var(--paper) }
