.water { fill: transparent; cursor: crosshair; }
.pointer { pointer-events: none; text-anchor: middle; }
.at-left { text-anchor: start; }
.at-right { text-anchor: end; }
line { stroke: #4d9cbd; stroke-width: 1.5; stroke-dasharray: 3 4; }

text {
  fill: var(--foreground);
  stroke: var(--snow);
  stroke-width: 8;
  stroke-linejoin: round;
  paint-order: stroke;
  font-size: 13px;
  font-weight: 600;
}
