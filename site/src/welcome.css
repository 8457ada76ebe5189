.welcome {
  display: grid;
  gap: 1.5rem 4rem;
  align-content: center;
  max-width: 66rem;
  min-height: 100dvh;
  margin-inline: auto;
  padding: 1.5rem;
}

@media (min-width: 56rem) {
  .welcome { grid-template-columns: 1fr 24rem }
  .form { grid-area: 1 / 2 / 3; align-self: center }
}

h1 { font-size: clamp(2rem, 5vw, 3rem); line-height: 1.05 }

ul { display: grid; gap: 0.5rem; margin: 0; padding: 0 }
li { display: flex; align-items: center; gap: 0.6rem }
