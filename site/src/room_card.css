.room-card { position: relative; display: flex; flex-direction: column; padding: 0; overflow: hidden; transition: box-shadow 0.15s }
.room-card:hover { box-shadow: 0 0.4rem 1.2rem rgb(60 40 10 / 14%) }
.room-card:has(:focus-visible) { outline: 2px solid var(--ring) }

.standing {
  position: absolute;
  inset: 0.6rem auto auto 0.6rem;
  display: flex;
  border-radius: var(--radius);
  background: var(--card);
}

.body { display: grid; gap: 0.5rem; padding: 1rem }
.body > :global(*) { margin: 0 }

h3 { font-family: var(--font-heading); font-size: 1.2rem }
h3 a { color: inherit; text-decoration: none; outline: 0 }

/* The title's link covers the whole card. */
h3 a::after { content: ""; position: absolute; inset: 0 }

/* These lie above that link, so pressing one doesn't open the room. */
.buttons { position: relative; align-self: end; margin: auto 1rem 1rem }
.buttons:empty { display: none }
