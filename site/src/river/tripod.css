.tripod { fill: none; pointer-events: none; }
line { stroke: var(--clock); stroke-width: 2; }
.legs { stroke: light-dark(#16222c, var(--clock)); stroke-width: 4.5; stroke-linecap: round; stroke-linejoin: round; }
.stripes { stroke: #fff; stroke-width: 2.8; stroke-dasharray: 7 6; }
.pennant { fill: var(--clock); stroke: var(--clock); stroke-width: 1.5; }
.fallen { rotate: -68deg; }

@media (prefers-reduced-motion: no-preference) {
  .frame { transition: rotate 0.9s ease-in; }
}
