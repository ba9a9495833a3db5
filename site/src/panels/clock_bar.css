.clock-bar { display: flex; flex: 1 1 34rem; flex-wrap: wrap; gap: 0.4rem 1rem; align-items: end; }
.clock-bar p { margin: 0; }
.reading { min-width: 13.5rem; }
.eyebrow { color: var(--muted-foreground); }
.clock-face { font: 700 1.7rem/1.15 var(--font-heading); font-variant-numeric: lining-nums tabular-nums; }
.row { --gap: 0.4rem; }
.play { min-width: 8.5rem; }
.news { flex-basis: 100%; }
