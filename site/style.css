@import "stet/look";

@palette { color: #2f6b4f; gray: warm }

:root {
  --radius: 0.75rem;
  --font-heading: "Iowan Old Style", "Palatino Linotype", Palatino, Georgia, serif;
  --background: light-dark(#faf6ee, #171613);
}

/* The look styles the brand only in the top bar. */
main .brand {
  display: flex;
  align-items: center;
  gap: 0.5rem;
  font: 700 1.15rem var(--font-heading);
  text-decoration: none;
}

nav .badge { background: var(--primary); color: var(--primary-foreground) }

/* Up to this width, the look puts the navigation along the bottom. */
@media (max-width: 48rem) {
  .toasts { --toasts-inset: auto 1rem calc(4.25rem + env(safe-area-inset-bottom)) auto }
}

main { overflow-wrap: anywhere }
.long-form { max-width: none }

.with-aside { display: grid; grid-template-columns: minmax(0, 1fr); gap: 1.5rem; align-items: start }

@media (min-width: 56rem) {
  .with-aside { grid-template-columns: minmax(0, 1fr) 22rem }
  .with-aside > aside { grid-area: 1 / 2 }
}

.cards, .chips { margin: 0; padding: 0; list-style: none }
.cards { display: grid; grid-template-columns: repeat(auto-fill, minmax(min(100%, 18rem), 1fr)); gap: 1rem }
.chips { display: flex; flex-wrap: wrap; gap: 0.3rem }

.picture { display: block; width: 100%; height: auto; aspect-ratio: 2; object-fit: cover }
.framed { border-radius: 1rem; overflow: hidden }

.person { display: flex; align-items: center; gap: 0.75rem }
.person :is(h2, h3, p) { margin: 0 }
.written { white-space: pre-line }

.facts { display: flex; flex-wrap: wrap; gap: 0.1rem 0.9rem; color: var(--muted-foreground) }
.facts strong { color: var(--foreground) }

.sign-in { width: 100%; max-width: 24rem; margin-inline: auto }
.signed-out { visibility: hidden }
.sign-in-again { width: 26rem; border: 0; background: none; box-shadow: none }
.sign-in-again[open] { display: grid; gap: 1rem }
.sign-in-again > .row { order: -1 }
.sign-in-again::backdrop { background: var(--background) }
fieldset[name=code] { display: contents }
