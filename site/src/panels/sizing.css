.sizing { display: grid; gap: 0.4rem; justify-items: start; flex: 0 1 23rem; }
.sizing p { margin: 0; font-size: 0.85rem; line-height: 1.35; }
.segmented button { padding-inline: 1.1rem; font-weight: 600; }
.segmented [aria-pressed="true"] { background: var(--primary); color: var(--primary-foreground); }
