.prospect { pointer-events: none; }
polygon { fill: #ffc93c66; stroke: #f0a500; stroke-width: 2.5; stroke-dasharray: 7 4; stroke-linejoin: round; }
line { stroke: #d18f00; stroke-width: 2; }
circle, rect { fill: #ffd666; stroke: #d18f00; }

text {
  fill: #3d2a00;
  font-size: 13px;
  font-weight: 700;
  text-anchor: middle;
  dominant-baseline: central;
}
