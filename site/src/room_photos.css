.stage { height: min(28rem, 65vw); background: var(--muted) }

.thumbnails { display: flex; flex-wrap: wrap; align-items: center; gap: 0.5rem }
.thumbnail { position: relative; width: 6.5rem; padding: 0; border-radius: var(--radius); overflow: hidden }
.thumbnail img { aspect-ratio: 4 / 3 }
.thumbnail[aria-pressed=true] { box-shadow: 0 0 0 3px var(--primary) }
.remove { position: absolute; inset: 0.25rem 0.25rem auto auto; background: var(--card) }
