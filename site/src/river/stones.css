.stones { fill: light-dark(#aebbc5, #566b7d); stroke: var(--snow); transition: fill 0.6s; }
.counted { fill: light-dark(#b4622d, #e2985f); }
