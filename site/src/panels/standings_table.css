.standings { display: grid; grid-template-columns: minmax(0, 1fr); gap: 0.6rem; }
.standings p { margin: 0; font-size: 0.85rem; }
.name { display: inline-flex; flex-wrap: wrap; gap: 0.1rem 0.5rem; align-items: center; }
.out b { color: var(--muted-foreground); font-weight: 400; }
.swatch { flex: none; width: 0.9rem; height: 0.65rem; border-radius: 2px; }
small { display: block; color: var(--muted-foreground); white-space: normal; }
.figure { color: var(--muted-foreground); }
.displayed { color: var(--foreground); font-weight: 700; }
