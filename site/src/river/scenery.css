.far-ridge { fill: light-dark(#d3dfee, #1c3050); }
.near-ridge { fill: light-dark(#bccfe3, #182a45); }
.woods { fill: light-dark(#6d93a0, #0b1b29); }
.snow { fill: var(--snow); }
.shelf { fill: light-dark(#b9dbe9, #35566f); }
.shallows { stop-color: light-dark(#1f6c8a, #0e3a55); }
.deeps { stop-color: light-dark(#114563, #07223a); }

/* The dashes add up to the distance that they flow, so the loop has no seam. */
.current {
  stroke: #fff;
  stroke-opacity: 0.14;
  stroke-width: 2;
  stroke-linecap: round;
  stroke-dasharray: 46 12 10 150 24 158;
}

@media (prefers-reduced-motion: no-preference) {
  .current { animation: flow 17s linear infinite; }
  .current:nth-of-type(3n) { animation-duration: 12s; }
  .current:nth-of-type(3n + 1) { animation-duration: 23s; }
}

@keyframes flow {
  to { transform: translateX(-400px); }
}
