.inputs { padding-top: 0.4rem; }
.form { display: flex; flex-direction: column; gap: 0.6rem; margin: 0; padding: 0; }
.form :global(hr) { margin: 0.25rem 0; }
.empty { align-items: center; justify-content: center; min-height: 16rem; }

@media print {
  .inputs { display: none; }
}
