form { gap: 0.7rem; }
form > button { width: 100%; }
form > small, p { margin: 0; }

/* A long list scrolls, so that the answer stays in sight. */
textarea { max-height: 16rem; }

/* It stays in the page while it's empty, so that a screen reader announces what appears in it. */
[role="status"]:empty { position: absolute; }
