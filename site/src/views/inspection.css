.inspection { display: grid; gap: 0.6rem; margin-top: auto; }
p { margin: 0; color: var(--faded-ink); }
button { height: 4rem; font: bold 1.15rem var(--font-heading); }
.share { height: 3rem; background: var(--mat); color: white; }
button :global(svg) { width: 1.4rem; height: 1.4rem; }

/* The progress goes beside its button, which then holds still. */
@media (width < 60rem) {
  .inspection { grid-template-columns: minmax(0, 1fr) 8rem; align-items: center; font-size: 0.8rem; }
  p { line-height: 1.2; }
  button { height: 3rem; }
}
