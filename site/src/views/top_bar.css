/* Its lower edge is marked like the blue NAP gauge boards in Dutch canals. */
.top-bar {
  display: flex;
  flex-wrap: wrap;
  align-items: center;
  gap: 0.4rem 1.25rem;
  padding: 0.55rem 1rem 0.85rem;
  color: white;
  background:
    repeating-linear-gradient(90deg, #fffa 0 2px, transparent 2px 60px) bottom / 100% 8px no-repeat,
    repeating-linear-gradient(90deg, #fff7 0 2px, transparent 2px 12px) bottom / 100% 4px no-repeat,
    #0d3f66;
}

h1 { display: flex; align-items: center; gap: 0.5rem; font-size: 1.15rem; }

input {
  flex: 1 1 9rem;
  width: 9rem;
  max-width: 22rem;
  color: inherit;
  background: #ffffff14;
  border-color: #fff6;
}

input::placeholder { color: #fffb; }
.tools { display: flex; flex-wrap: wrap; justify-content: end; gap: 0.15rem; margin-inline-start: auto; }
.tools :global(.ghost) { color: white; }
.tools :global(.ghost:is(:hover, [aria-expanded="true"])) { background: #fff2; }
input:focus-visible, .tools :global(.ghost:focus-visible) { outline-color: white; }

@media print {
  .top-bar { color: black; background: none; }
  .tools { display: none; }
}
