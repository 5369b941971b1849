.pump {
  display: flex;
  flex-direction: column;
  gap: 0.5rem;
  padding-bottom: 0.6rem;
  border-bottom: 1px solid var(--border);
}

header { display: flex; align-items: center; gap: 0.5rem; }
.opener { display: flex; justify-content: start; flex: 1; align-items: center; gap: 0.5rem; min-height: 2rem; }
.opener[aria-expanded="true"] .chevron { rotate: 90deg; }
.pair { display: grid; grid-template-columns: 1fr 1fr; gap: 0.75rem; align-items: start; }
.pair input { width: 100%; }
