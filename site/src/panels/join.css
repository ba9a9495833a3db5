form { gap: 0.7rem; }
form > button { width: 100%; }
.find { background: #ffe29a; color: #3d2a00; font-weight: 600; }
.find:hover, .find[aria-pressed="true"] { background: #ffd666; }
.find[aria-pressed="true"] { box-shadow: inset 0 0 0 2px #d18f00; }
section p { margin: 0; }
.advice { min-height: 2lh; margin: 0; color: var(--muted-foreground); }
