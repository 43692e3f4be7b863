.opener {
  display: flex;
  gap: 0.4rem;
  align-items: center;
  width: auto;
  padding: 0.5rem 0.7rem;
  border: 1px solid rgb(255 255 255 / 0.3);
  border-radius: 2rem;
  color: var(--paper-front);
}

.opener:hover { background: var(--mat); }

.help { width: min(52rem, 100vw - 1.5rem); max-width: none; background: #fdf8ea; color: var(--ink); }
header { display: flex; align-items: center; justify-content: space-between; }
h2 { font-size: 1.6rem; }
.figures { display: grid; grid-template-columns: repeat(auto-fit, minmax(13rem, 1fr)); gap: 1rem; }
figure { margin: 0; }
figure > svg { width: 100%; border-radius: 0.5rem; background: var(--mat); }
figcaption { color: var(--ink); font-size: inherit; }

@media (width < 66rem) {
  .opener span { display: none; }
}
