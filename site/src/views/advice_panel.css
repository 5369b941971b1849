.advice { display: grid; gap: 1rem; }
.advice > div { display: flex; flex-direction: column; gap: 0.4rem; min-width: 0; }
.question select { width: 100%; max-width: 11rem; }
.question .paper-only { font-weight: 650; }
.question :global(input) { font-size: 1.2rem; font-weight: 650; }

h2 {
  color: var(--muted-foreground);
  font-size: 0.72rem;
  letter-spacing: 0.06em;
  text-transform: uppercase;
}

.headline { display: flex; align-items: center; gap: 0.4rem; font-size: 1.4rem; font-weight: 650; line-height: 1.3; }
.headline { overflow-wrap: normal; } /* On paper, long pump names would break up "Run". */
.met-at-least { flex-wrap: wrap; }
.holds { color: var(--good); }
.doubt { color: var(--silt); }
.fails { color: var(--bad); }
.invitation { align-self: center; }

ul { margin: 0; padding: 0; list-style: none; }
.costs { display: flex; flex-wrap: wrap; gap: 0.4rem 1rem; margin-top: 0.2rem; color: var(--muted-foreground); font-size: 0.78rem; }
.costs b { display: block; color: var(--foreground); font-size: 1.2rem; }
.saving { color: var(--good); font-weight: 600; overflow-wrap: anywhere; }
.losses { display: grid; gap: 0.15rem; }

@container (min-width: 42rem) {
  .advice { grid-template-columns: 10rem 1fr 1fr; }
  .advice > div + div { padding-left: 1rem; border-left: 1px solid var(--border); }
  .invitation, .held-back { grid-column: span 2; }
}
