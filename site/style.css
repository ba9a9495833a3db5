@import "stet/look";

@palette { color: #17658a; gray: cool }

:root {
  --font-heading: "Iowan Old Style", "Palatino Linotype", Palatino, Georgia, serif;
  --radius: 10px;
  --snow: light-dark(#f4f9fc, #0d1924);
  --background: var(--snow);
  --card: light-dark(#fff, #122231);
  --popover: var(--card);
  --secondary: light-dark(#e2ecf3, #172b3d);
  --muted: light-dark(#e7eff5, #152737);
  --clock: #e8552d;
  --page-gutter: max(1rem, (100% - 78rem) / 2);
}

main { padding: 0; }

/* Any sentence or heading may quote a name, and a name can be one long word. */
p, h1, h2 { overflow-wrap: anywhere; }

.sky {
  background: linear-gradient(light-dark(#cfe5f5, #070f22), light-dark(#fdeedd, #1d4a55) 14rem, var(--snow) 26rem);
}

.masthead {
  display: flex;
  flex-wrap: wrap;
  gap: 0.75rem 2rem;
  justify-content: space-between;
  align-items: start;
  padding: 1.1rem var(--page-gutter) 0;
}

.masthead h1 { font-size: clamp(1.8rem, 4vw, 2.5rem); line-height: 1.1; }
.masthead p { margin: 0; color: light-dark(#35566b, #b5cbd9); }

.stage { position: relative; }

.eyebrow { font-size: 0.75rem; font-weight: 700; letter-spacing: 0.12em; text-transform: uppercase; }

/* The clock's slider has the color of the tripod. */
.slider { @palette { color: #e8552d } }

.controls {
  display: flex;
  flex-wrap: wrap;
  gap: 1rem 2rem;
  justify-content: space-between;
  align-items: start;
  padding: 0.75rem var(--page-gutter) 1.25rem;
}

.panels {
  display: grid;
  grid-template-columns: 22rem minmax(0, 1fr);
  gap: 2rem;
  align-items: start;
  padding: 0.25rem var(--page-gutter) 3rem;
}

.panels h2 { font-family: var(--font-heading); font-size: 1.4rem; }

@media (width < 68rem) {
  .panels { grid-template-columns: minmax(0, 1fr); }
}
