polygon { stroke-linejoin: round; }
.side { fill: #74b5d1; stroke: #74b5d1; stroke-width: 2; translate: 0 5px; }
.ice { fill: url(#ice); stroke: #fff; stroke-width: 1; }
.drift { fill: #fff; fill-opacity: 0.6; }
.hairline { fill: none; stroke: #9ccbe0; stroke-opacity: 0.55; }

.chance {
  fill: #17425c;
  font-size: 14px;
  font-weight: 700;
  text-anchor: middle;
  dominant-baseline: central;
}

.in-water { fill: #e3f3fa; }
