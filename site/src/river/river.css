svg { display: block; width: 100%; user-select: none; }

/* The middle of the thumb has to travel between the picture's margins, which are 24px wide. */
.slider {
  display: block;
  width: calc(100% - 26px);
  height: 26px;
  margin: 2px 13px;
  cursor: grab;

  /* The look's own track ends a window's width from the thumb, and a zoomed river is longer. */
  background: linear-gradient(to right, var(--clock) calc(var(--passed) * 100%), var(--input) 0) center / 100% 2px no-repeat;
}

.slider::-webkit-slider-thumb { width: 22px; height: 22px; }
.slider::-moz-range-thumb { width: 22px; height: 22px; }

.river { position: relative; }
.scroller { overflow-x: auto; }
.scroller:focus-visible { outline-offset: -2px; }
.zoom { position: absolute; top: 0.25rem; right: 1rem; --gap: 0.2rem; }
