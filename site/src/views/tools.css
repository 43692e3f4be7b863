.tools { grid-area: tools; display: flex; flex-wrap: wrap; gap: 0.3rem; align-items: center; }
h2 { font-size: 1.15rem; }
p { margin: 0 auto 0 0.5rem; color: var(--faded-ink); }
.buttons { display: flex; gap: 0.3rem; }
.unfold:enabled { background: var(--mat); color: white; }

@media (width < 44rem), (width < 60rem) and (height < 32rem) {
  .buttons { flex-wrap: wrap; gap: 0.15rem; width: 100%; }
  button { flex: auto; min-height: 2.4rem; padding-inline: 0.35rem; }
  :is(.undo, .redo) span { display: none; }
}
