.duties :global(th) { height: auto; padding: 0.45rem 0.55rem; white-space: pre-line; }
.duties :global(th *) { white-space: inherit; }

/* A cell needs some height of its own before what's in it can fill it. */
.duties :global(td) { height: 1px; padding: 2px; }
.duties :global(td:first-child) { width: 18%; min-width: 4rem; padding: 0.3rem 0 0.3rem 0.5rem; }

.duty {
  display: flex;
  flex-direction: column;
  align-items: stretch;
  justify-content: start;
  gap: 1px;
  width: 100%;
  min-width: 6.3rem;
  height: 100%;
  padding: 0.3rem 0.4rem;
  color: var(--muted-foreground);
  border-radius: 6px;
  font-size: 0.72rem;
  font-weight: 400;
  line-height: 1.3;
  text-align: start;
  white-space: nowrap;
}

.duty:hover { box-shadow: inset 0 0 0 1px var(--primary-text); }
.duty[aria-pressed="true"] { box-shadow: inset 0 0 0 2px var(--primary-text); }

.rate { color: var(--foreground); font-size: 1rem; font-weight: 650; }
.energy, .at-least { color: var(--foreground); }
.slow { color: var(--silt); font-weight: 600; }
.pick { color: var(--good); font-weight: 600; }
.best { background: var(--good-tint); }
.duty:has(.slow) { background: var(--silt-tint); }

/* A warning's tint is about the 50 Hz figures, so this has a ground of its own. */
.added {
  display: grid;
  margin: 0.15rem -0.2rem 0;
  padding: 0.15rem 0.2rem;
  color: var(--foreground);
  background: var(--background);
  border-top: 1px solid var(--border);
  white-space: normal;
}

.added.best { background: var(--good-tint); border-color: transparent; border-radius: 4px; }
.setting span, .at-least span { display: inline-block; }

.blank {
  justify-content: center;
  white-space: normal;
  background: repeating-linear-gradient(135deg, var(--muted) 0 4px, transparent 4px 8px);
}

/* A long table scrolls under its heading. */
@media screen {
  .duties { max-height: max(85vh, 38rem); }
}

/* Paper can't scroll, so no figure may widen its column. */
@media print {
  .duty { padding-inline: 0.2rem; white-space: normal; }
  .added { margin-inline: 0; padding-inline: 0; }
}
