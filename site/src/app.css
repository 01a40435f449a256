main {
  display: grid;
  grid-template-columns: minmax(0, 1fr);
  gap: 1rem;
  max-width: 80rem;
  margin-inline: auto;
  padding: 1rem clamp(0.6rem, 2.5vw, 2rem) 3rem;
}

.trial { display: grid; grid-template-columns: repeat(2, minmax(0, 1fr)); gap: 1rem; align-items: start; }
.trial > div { display: grid; grid-template-columns: minmax(0, 1fr); gap: 1rem; }

@media (width < 56rem) {
  .trial { grid-template-columns: minmax(0, 1fr); }
}
