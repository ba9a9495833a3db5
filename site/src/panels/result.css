.result { align-items: center; justify-items: center; text-align: center; background: light-dark(#fff3d1, #3b3114); }
.result p { margin: 0; }
.result button { align-self: center; }
.trophy { width: 3rem; height: 3rem; color: #d18f00; }
