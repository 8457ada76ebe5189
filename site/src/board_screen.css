.heading { --gap: 0.6rem; flex: 1 1 20rem }

.toolbar { display: grid; grid-template-columns: minmax(0, 1fr) auto; gap: 0.5rem }

.first-steps { align-items: stretch }
.first-steps h2 { font-family: var(--font-heading); font-size: 1.5rem }
.first-steps .button { align-self: start; justify-self: start }
