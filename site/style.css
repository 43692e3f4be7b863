@import "stet/look";

@palette { color: #cf3f2c; gray: warm }

/* The page is a green cutting mat with paper on it, whether the device is set to light or dark. */
:root {
  color-scheme: light;
  --font-heading: "Iowan Old Style", "Palatino Linotype", Palatino, Georgia, "Liberation Serif", serif;
  --mat: #1f5449;
  --mat-dark: #143a33;
  --chalk: #c6e2d6;
  --paper-front: #f8f0d9;
  --paper-back: #f6d9d0;
  --ink: #33302e;
  --faded-ink: #6b6350;
  --red: #d8412d;
  --gold: #ffcd4a;
  --green: #27894f;
  --phone-mat-height: max(11rem, 26svh);
}

html, body { background: var(--mat-dark); }

h1, h2 { margin: 0; font-family: var(--font-heading); }

.paper {
  padding: 0.7rem 0.9rem;
  border-radius: 0.25rem;
  background: #fdf8ea;
  color: var(--ink);
  box-shadow: 0 2px 10px rgb(0 0 0 / 0.35);
}

/* The header's buttons. */
.opener {
  display: flex;
  gap: 0.4rem;
  align-items: center;
  width: auto;
  padding: 0.5rem 0.7rem;
  border: 1px solid rgb(255 255 255 / 0.3);
  border-radius: 2rem;
  color: var(--paper-front);
}

.opener:hover { background: var(--mat); }
.opener[aria-current="true"] { background: var(--gold); color: var(--ink); }

@media (width < 70rem) {
  .opener span { display: none; }
}

/* A notice may stay until it's closed, so it lies over a title and not over the game's buttons. */
.toasts { --toasts-inset: 0.4rem auto auto 0.6rem; }
.toast, dialog.confirm { color: var(--ink); overflow-wrap: anywhere; }
dialog.confirm { background: #fdf8ea; }
dialog.confirm h2 { margin-bottom: 0.8rem; }

@media (width < 36rem) {
  .toasts { --toasts-inset: 6.6rem auto auto 0.6rem; }
}

/* The green mat that paper is laid on. */
.mat {
  border-radius: 0.9rem;
  background: radial-gradient(circle at 45% 35%, #2a6a5b, var(--mat) 75%);
  box-shadow: inset 0 0 0 1px rgb(255 255 255 / 0.1), 0 2px 10px rgb(0 0 0 / 0.3);
}

@keyframes pop {
  from { transform: scale(0.3); }
  60% { transform: scale(1.3); }
}

@media (prefers-reduced-motion: reduce) {
  * { animation: none !important; }
}
