.sky { fill: light-dark(#dcedf8, #12283a); }
.distant { fill: light-dark(#b1cddd, #24445c); }
.soil { fill: light-dark(#ede4d3, #26221b); }
.grass { fill: light-dark(#86b26f, #3d5c35); }
.brick { fill: light-dark(#b3603f, #7d412c); }
.roof { fill: light-dark(#44515c, #566470); }
.window { fill: light-dark(#f3f8fb, #f3d488); }
.basin { fill: none; stroke: #8b979f; stroke-width: 3; }
.basin-water { fill: var(--water); opacity: 0.45; }
text { fill: var(--muted-foreground); font-size: 10px; }
