.number-field { display: grid; gap: 0.25rem; align-content: start; }
.input { max-width: 11rem; }
.unit { white-space: nowrap; }
input { width: 100%; min-width: 0; }
