.chart { width: 100%; max-width: 36rem; margin: 0; }
svg { display: block; width: 100%; height: auto; overflow: visible; }
text { fill: var(--muted-foreground); font-size: 13px; }
polyline { fill: none; stroke-width: 2; stroke-linejoin: round; }

.grid { stroke: var(--border); stroke-width: 0.7; }
.curve { stroke: var(--pump); }
.faint { stroke: var(--pump); opacity: 0.25; }
.reading { fill: var(--background); stroke: var(--pump); stroke-width: 1.5; }
.joint { stroke: var(--foreground); stroke-width: 2.5; }
.system { stroke: var(--main); stroke-width: 2.5; }
.inflow { stroke: var(--good); stroke-dasharray: 5 3; }
.guide { stroke: var(--muted-foreground); stroke-width: 1; stroke-dasharray: 2 3; }
.share { fill: var(--pump); }
.meeting { fill: var(--foreground); stroke: var(--background); stroke-width: 2; }

.inflow-label, .meeting-label { font-weight: 650; stroke: var(--background); stroke-width: 5; paint-order: stroke; }
.inflow-label { fill: var(--good); }
.meeting-label { fill: var(--foreground); }

figcaption { display: flex; flex-wrap: wrap; gap: 0.1rem 0.8rem; }
.key-joint { --pump: var(--foreground); }
.key-faint { --pump: color-mix(in srgb, var(--foreground) 25%, transparent); }
.key-system { --pump: var(--main); }

.key::before {
  content: "";
  display: inline-block;
  width: 0.9rem;
  margin-right: 0.3rem;
  border-top: 3px solid var(--pump);
  vertical-align: middle;
}
