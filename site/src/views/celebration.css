.celebration { position: absolute; grid-area: 1 / 1 / 3 / 2; inset: 0; pointer-events: none; }

.scrap { position: absolute; top: -2rem; width: 0.7rem; height: 0.7rem; animation: fall linear both; }
.color-0 { background: var(--gold); }
.color-1 { background: var(--red); }
.color-2 { background: var(--paper-back); }
.color-3 { background: #94cbdb; }

@keyframes fall {
  80% { opacity: 1; }
  to { opacity: 0; transform: translate(2rem, 70vh) rotate3d(1, 0.6, 0.4, 900deg); }
}

.postmark {
  --seal: var(--paper-front);
  position: absolute;
  right: 0;
  bottom: 0.3rem;
  height: 29%;
  rotate: -10deg;
  filter: drop-shadow(0 3px 5px rgb(0 0 0 / 0.4));
  animation: thump 0.3s ease-in;
}

.gold { --seal: var(--gold); }
.seal { fill: var(--seal); stroke: var(--seal); stroke-width: 9; stroke-dasharray: 0 9.6; stroke-linecap: round; }
.ring { fill: none; stroke: #8f2414; stroke-width: 1.2; }
text { fill: #8f2414; font: italic 10px var(--font-heading); text-anchor: middle; }
.large { font: bold 13px var(--font-heading); }

@keyframes thump { from { opacity: 0; transform: scale(2.5); } }
