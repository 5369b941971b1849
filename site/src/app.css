main {
  display: grid;
  grid-template-columns: minmax(0, 1fr);
  gap: 0.75rem;
  align-items: start;
  max-width: 112rem;
  margin: 0 auto;
  padding: 0.75rem;
}

.results { container-type: inline-size; display: flex; flex-direction: column; gap: 0.75rem; }
.overview { display: flex; flex-direction: column; gap: 0.75rem; }
.workings { display: grid; grid-template-columns: minmax(0, 1fr); gap: 0.75rem; align-items: start; }

@container (min-width: 52.5rem) {
  .workings { grid-template-columns: minmax(34.25rem, 3fr) minmax(0, 2fr); }
  .workings :global(.detail) { position: sticky; top: 0.75rem; }
}

@media screen and (min-width: 64rem) {
  main { grid-template-columns: 24rem minmax(0, 1fr); }
}

/* Paper can't scroll, so a wide table gets the whole sheet, in smaller type. */
@media print {
  .workings.many-levels { grid-template-columns: minmax(0, 1fr); zoom: 0.6; }
}
