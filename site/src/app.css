main {
  display: grid;
  grid-template-columns: minmax(0, 1fr);
  gap: 0.75rem;
  align-items: start;
  max-width: 112rem;
  margin: 0 auto;
  padding: 0.75rem;
}

.results { container-type: inline-size; display: flex; flex-direction: column; gap: 0.75rem; }

@media screen and (min-width: 64rem) {
  main { grid-template-columns: 25rem minmax(0, 1fr); }
}
