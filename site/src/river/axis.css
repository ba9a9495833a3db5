line { stroke: var(--muted-foreground); stroke-opacity: 0.5; }
text { fill: var(--muted-foreground); font-size: 12px; text-anchor: middle; }
