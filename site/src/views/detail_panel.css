.detail { font-size: 0.82rem; overflow-wrap: anywhere; }
h3 { margin-bottom: 0.35rem; }
h3 .note { font-weight: 400; }
ul { display: grid; gap: 0.25rem; margin: 0; padding: 0; list-style: none; }

.stepper { display: flex; align-items: center; gap: 0.5rem; max-width: 36rem; white-space: nowrap; }
.stepped { font-weight: 650; }
.stepper input { flex: 1; min-width: 0; }

.speeds { grid-template-columns: fit-content(45%) 1fr auto; column-gap: 0.6rem; }
.speeds li { display: contents; }
.too-slow { --water: var(--silt); color: var(--silt); font-weight: 600; }

.gauge { position: relative; align-self: center; height: 6px; background: var(--muted); border-radius: 3px; }
.bar { display: block; height: 100%; background: var(--water); border-radius: inherit; }
.limit { position: absolute; top: -3px; width: 2px; height: 12px; background: var(--foreground); }
