polygon { stroke-linejoin: round; }
.side { fill: #74b5d1; stroke: #74b5d1; stroke-width: 2; translate: 0 5px; }
.ice { fill: url(#ice); stroke: #fff; stroke-width: 1; }
.drift { fill: #fff; fill-opacity: 0.6; }
.hairline { fill: none; stroke: #9ccbe0; stroke-opacity: 0.55; }

.chance {
  fill: #17425c;
  font-size: 14px;
  font-weight: 700;
  text-anchor: middle;
  dominant-baseline: central;
}

.in-water { fill: #e3f3fa; }
.covered { opacity: 0; }

/* The minutes that have passed are slush, and the ice is drawn over the rest. */
.slush { fill: #9cc8dc; }

.winner .ice { stroke: #ffc93c; stroke-width: 4; }
.winner .side { filter: drop-shadow(0 0 14px #ffd666); }

.floe { transform-box: fill-box; transform-origin: center; }
.gone { translate: calc(-1px * var(--drift)) 24px; rotate: -9deg; opacity: 0; visibility: hidden; }
.gone:nth-of-type(even) { translate: calc(-1px * var(--drift)) -10px; rotate: 7deg; }

@media (prefers-reduced-motion: no-preference) {
  .floe { transition: translate 0.7s ease-out, rotate 0.7s ease-out, opacity 0.3s; }
  .gone { transition: translate 3.5s ease-in, rotate 3.5s ease-in, opacity 1s 2.5s, visibility 0s 3.5s; }
}
