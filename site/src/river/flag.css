ellipse { fill: #9ccbe0; }
line { stroke: light-dark(#8a6a4c, #b99b7c); stroke-width: 2; stroke-linecap: round; }
rect { stroke: #fff; stroke-opacity: 0.7; }

text {
  fill: #fff;
  font-size: 13px;
  font-weight: 600;
  text-anchor: middle;
  dominant-baseline: central;
}
