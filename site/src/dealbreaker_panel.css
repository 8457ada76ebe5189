aside { --cost: light-dark(#d9772b, #e8954f) }

h2 { font-family: var(--font-heading); font-size: 1.25rem }

.track { display: flex; height: 0.35rem; border-radius: 1rem; background: var(--muted); overflow: hidden }
.fits { background: var(--primary) }
.one-away { background: var(--cost) }
.hidden-one-away { background: color-mix(in oklab, var(--cost) 50%, var(--card)) }
.further { background: light-dark(#cfc8bb, #57524a) }

.breakdown { display: grid; gap: 0.5rem }
.breakdown .track { height: 0.8rem }

dl { display: grid; grid-template-columns: 1fr; gap: 0.15rem; margin: 0 }
dl > div { display: flex; justify-content: space-between; gap: 1rem }
dt, .name { display: flex; align-items: center; gap: 0.45rem }
dt i { width: 0.6rem; height: 0.6rem; border-radius: 50% }
dd { margin: 0; font-weight: 600 }

.costs { display: grid; gap: 0.15rem; margin: 0 -0.6rem; padding: 0; list-style: none }

.costs li {
  display: grid;
  grid-template-columns: 1fr auto auto;
  align-items: center;
  gap: 0.3rem 0.7rem;
  padding: 0.6rem;
  border-radius: var(--radius);
}

.costs .track, .flag, .below, .step { grid-column: 1 / -1 }
.below:empty { display: none }
.step { justify-self: start; height: auto; white-space: normal; text-align: start }
.costliest { background: color-mix(in oklab, var(--cost) 14%, var(--card)) }
.flag { color: light-dark(#8f4408, #f3b37d); font-weight: 600 }
.count.muted { font-weight: 400 }
.unfold { display: none }

/* On a phone the panel comes before the matches, so it's kept short. This width is
   `phone_width` in undo.stet, at the usual font size. Change both together. */
@media (max-width: 40rem) {
  .breakdown, .costs .track { display: none }
  .costs li { padding-block: 0.3rem }
  .folded .costs li + li, .folded .footnote { display: none }
  .unfold { display: inline-flex }
}
