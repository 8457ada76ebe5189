.room-card { position: relative; padding: 0; overflow: hidden; transition: box-shadow 0.15s }
.room-card:hover { box-shadow: 0 0.4rem 1.2rem rgb(60 40 10 / 14%) }
.room-card:has(:focus-visible) { outline: 2px solid var(--ring) }

.standing { display: flex; flex-wrap: wrap; gap: 0.3rem }
.body { display: grid; gap: 0.5rem; padding: 1rem }

h3 { font-family: var(--font-heading); font-size: 1.2rem }
h3 a { color: inherit; text-decoration: none; outline: 0 }

/* The title's link covers the whole card. */
h3 a::after { content: ""; position: absolute; inset: 0 }
