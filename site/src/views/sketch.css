.sketch {
  --concrete: #8b979f;

  display: block;
  width: 100%;
  height: auto;
  border: 1px solid var(--border);
  border-radius: 12px;
}

text { fill: var(--foreground); font-size: 12px; }
.outcome { font-size: 15px; font-weight: 650; }
.too-slow { fill: var(--silt); font-weight: 650; }

.well { fill: var(--background); stroke: var(--concrete); stroke-width: 4; }
.water { fill: var(--water); opacity: 0.45; }
.plumbing { fill: none; stroke: var(--concrete); stroke-width: 6; stroke-linejoin: round; }
.bore { fill: color-mix(in srgb, var(--water) 25%, var(--background)); stroke: var(--concrete); stroke-width: 2; }
.silt { fill: var(--silt); }
.stream { stroke: var(--water); stroke-width: 3; stroke-dasharray: 8 8; animation-duration: 0.5s; }
.outfall { stroke-dasharray: 6 2; }

.impeller circle { fill: var(--concrete); }
.impeller path { fill: none; stroke: var(--background); stroke-width: 2; stroke-linecap: round; }
.impeller.running circle { fill: var(--pump); }

@media (prefers-reduced-motion: no-preference) {
  .water { transition: y 0.4s, height 0.4s; }
  .running path { animation: turn 1.2s linear infinite; }

  .stream {
    animation-name: drift;
    animation-timing-function: linear;
    animation-iteration-count: infinite;
  }
}

@keyframes turn { to { rotate: 1turn; } }
@keyframes drift { to { stroke-dashoffset: -16; } }
