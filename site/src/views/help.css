.help { width: min(52rem, 100vw - 1.5rem); max-width: none; background: #fdf8ea; color: var(--ink); }
header { display: flex; align-items: center; justify-content: space-between; }
h2 { font-size: 1.6rem; }
h3 { margin: 0; font: bold 1.2rem var(--font-heading); }
.figures { display: grid; grid-template-columns: repeat(auto-fit, minmax(13rem, 1fr)); gap: 1rem; }
figure { margin: 0; }
figure > svg { width: 100%; border-radius: 0.5rem; background: var(--mat); }
figcaption { color: var(--ink); font-size: inherit; }
