/* It hangs in the sky, clear of the winner's floe, and never outgrows the picture. */
.announcement {
  position: absolute;
  top: 0.4rem;
  inset-inline: 6.5rem;
  display: flex;
  flex-direction: column;
  gap: 0.1rem;
  width: fit-content;
  min-width: 24rem;
  max-width: min(56rem, 100% - 13rem);
  max-height: 25rem;
  margin-inline: auto;
  padding: 0.5rem 1.5rem 0.6rem;
  border: 2px solid #d18f00;
  border-radius: 14px;
  background: linear-gradient(#fff7df, #ffd666);
  box-shadow: 0 0 2.5rem #ffd666aa, 0 4px 12px #0003;
  color: #3d2a00;
  scroll-margin-top: 12rem;
}

.announcement p, h2 { margin: 0; }
.winners, .runners-up { display: flex; justify-content: center; min-height: 0; }
.winners { gap: 0.6rem; align-items: center; }
.runners-up { gap: 0.4rem; }
.trophy { flex: none; width: 2.4rem; height: 2.4rem; color: #9a6700; }
h2 { align-self: stretch; align-content: safe center; font: 700 2.1rem/1.25 var(--font-heading); text-align: center; }
h2.long { font-size: 1.15rem; }
.margin, .rank { flex: none; }
.winners .margin { font-size: 1.1rem; font-weight: 600; }

/* Hundreds could tie, but only for the last place that's shown. Their names then scroll, so that
   every place and miss stays in sight. */
.announcement > :not(:last-child) { flex: none; }
.names { min-height: 0; overflow-y: auto; }

/* On a narrow screen it goes below the zoom buttons. */
@media (width < 48rem) {
  .announcement { top: 2.6rem; inset-inline: 1rem; width: auto; min-width: 0; max-width: none; padding-inline: 0.75rem; }
  .winners { flex-direction: column; gap: 0; margin-bottom: 0.25rem; }
  .trophy { width: 1.6rem; height: 1.6rem; }
  h2 { font-size: 1.8rem; }
}

.confetti { position: absolute; inset: 0 0 6rem; overflow: hidden; pointer-events: none; }
.confetti span { position: absolute; top: 0; width: 7px; height: 12px; border-radius: 2px; opacity: 0; }

@media (prefers-reduced-motion: no-preference) {
  .confetti span { animation: flutter 3s ease-in; }
}

@keyframes flutter {
  10%, 80% { opacity: 1; }
  to { translate: -4rem 24rem; rotate: 620deg; }
}
