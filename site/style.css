@import "stet/look";

@palette { color: #0f5c8c }

:root {
  --font-size: 0.875rem;
  --radius: 8px;
  --paper: light-dark(#eef2f4, #0b0f13);
  --water: light-dark(#2f86b8, #4aa3d6);
  --main: light-dark(#cf7a12, #f0a94a);
  --good: light-dark(#14683f, #6fd6a0);
  --good-tint: light-dark(#e2f4e9, #12301f);
  --silt: light-dark(#8a4f00, #f0b75e);
  --silt-tint: light-dark(#fdf0d7, #35270e);
  --bad: light-dark(#b3261e, #ff9a90);
}

html, body { background: var(--paper); font-variant-numeric: tabular-nums; }
h1, h2, h3, p { margin: 0; }
h2 { font-size: 1.05rem; }
h3 { font-size: 0.9rem; }

/* A pump has the same color wherever it's drawn. */
.pump-0 { --pump: light-dark(#1565c0, #74b3ff); }
.pump-1 { --pump: light-dark(#8339b5, #cf9cf5); }
.pump-2 { --pump: light-dark(#00766e, #4fd1c5); }
.pump-3 { --pump: light-dark(#b82b6b, #ff92bf); }
.pump-4 { --pump: light-dark(#5c6b00, #bfd152); }
.pump-5 { --pump: light-dark(#a54412, #ffa877); }

.panel {
  display: flex;
  flex-direction: column;
  gap: 0.75rem;
  min-width: 0;
  padding: 1rem;
  background: var(--background);
  border: 1px solid var(--border);
  border-radius: 12px;
}

.note { color: var(--muted-foreground); font-size: 0.78rem; line-height: 1.45; }
.problem { color: var(--bad); font-size: 0.78rem; }

.caution {
  padding: 0.35rem 0.6rem;
  color: var(--silt);
  background: var(--silt-tint);
  border-radius: 6px;
  font-size: 0.82rem;
  overflow-wrap: anywhere;
}

/* A field cuts a long text short, so on paper that text is written out in its place. */
@media screen {
  .paper-only { display: none; }
}

@media print {
  .screen-only { display: none; }
  html { font-size: 75%; overflow-wrap: anywhere; }
  html, body { background: none; }
  main { print-color-adjust: exact; }
}
