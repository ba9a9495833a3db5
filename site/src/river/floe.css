polygon { stroke-linejoin: round; }
.side { fill: light-dark(#7fc0d9, #5596b5); translate: 0 9px; }
.ice { fill: url(#ice); stroke: #fff; stroke-width: 1; }
.drift { fill: #fff; fill-opacity: 0.6; }
.hairline { fill: none; stroke: #9ccbe0; stroke-opacity: 0.55; }

.chance {
  fill: #17425c;
  font-size: 14px;
  font-weight: 700;
  text-anchor: middle;
  dominant-baseline: central;
}
