/* An airmail envelope. */
.letter {
  width: min(32rem, 100vw - 1.5rem);
  max-width: none;
  border: 0.5rem solid transparent;
  border-radius: 0.25rem;
  background:
    linear-gradient(#fdf8ea, #fdf8ea) padding-box,
    repeating-linear-gradient(135deg, var(--red) 0 1rem, #fdf8ea 0 1.6rem, #3f6fb5 0 2.6rem, #fdf8ea 0 3.2rem) border-box;
  color: var(--ink);
  font-size: var(--font-size);
}

h2 { margin-bottom: 0.8rem; font-size: 1.4rem; overflow-wrap: anywhere; white-space: pre-wrap; }
textarea { width: 100%; font: 0.85rem ui-monospace, monospace; resize: none; word-break: break-all; }
footer { display: flex; flex-wrap: wrap; gap: 0.5rem; align-items: center; justify-content: end; }
footer p { flex: auto; margin: 0; color: var(--faded-ink); }
