.toolbar { --gap: 0.4rem; }
.toolbar > button { background: light-dark(#ffffffb0, #ffffff1c); }
.toolbar > button:enabled:hover { background: light-dark(#fff, #ffffff38); }
.bring-back { max-width: 20rem; }
.bring-back span { overflow: hidden; text-overflow: ellipsis; white-space: nowrap; }
