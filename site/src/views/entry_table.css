.entry-table { display: flex; flex-direction: column; gap: 0.25rem; outline: none; }

.entries :global(table) { width: 100%; min-width: 0; table-layout: auto; }
.entries :global(:is(th, td)) { height: auto; padding: 2px; border: 0; box-shadow: none; }
.entries :global(th) { padding-inline: 0.3rem; font-size: 0.72rem; white-space: pre-line; vertical-align: top; }
.entries :global(th *) { white-space: inherit; }
.entries :global(:is(th, td):last-child) { width: 1.9rem !important; min-width: 0 !important; }

input { width: 100%; font-size: 0.82rem; height: 1.85rem; min-height: 0; padding: 0 0.3rem; }

/* A number has room for all of its digits, and the name takes what's left. None needs 12. */
input { min-width: max(2.9rem, min(var(--characters), 12) * 1ch + 0.6rem + 2px); }
input.name { min-width: 2.9rem; }
.entries :global(td:has(input.name)) { width: 50%; }

.add { align-self: start; color: var(--primary-text); }
