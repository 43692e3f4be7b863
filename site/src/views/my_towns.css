main { display: flex; flex-direction: column; gap: 1rem; padding: 0.9rem 1.1rem 1.2rem; overflow-y: auto; }
header { display: flex; flex-wrap: wrap; gap: 0.6rem 1rem; align-items: center; justify-content: space-between; }
h2 { color: var(--gold); font-size: 1.6rem; font-style: italic; outline: none; }
hgroup p { margin: 0; color: var(--paper-front); }
.starters { display: flex; flex-wrap: wrap; gap: 0.4rem; }

.none-yet {
  display: grid;
  flex: 1;
  gap: 0.8rem;
  place-content: center;
  justify-items: center;
  margin: 0;
  padding: 2rem 1rem;
  border: 1.5px dashed rgb(255 255 255 / 0.25);
  border-radius: 0.5rem;
  color: var(--chalk);
  text-align: center;
}

.none-yet :global(svg) { width: 3rem; height: 3rem; stroke-width: 1.2; }

ul {
  display: grid;
  grid-template-columns: repeat(auto-fill, minmax(min(19rem, 100%), 1fr));
  gap: 1rem;
  margin: 0;
  padding: 0;
  list-style: none;
}

li { display: grid; grid-template: auto 1fr auto / minmax(0, 1fr) auto; gap: 0.5rem 0; margin: 0; padding: 0.7rem; }
.miniature { grid-column: 1 / 3; width: 100%; height: 9.5rem; padding: 0.5rem; border-radius: 0.3rem; background: var(--mat); }
h3 { margin: 0; font: italic bold 1.25rem var(--font-heading); overflow-wrap: anywhere; white-space: pre-wrap; }
.words p { display: inline; margin: 0; }
.standing { font-weight: bold; }
.words .size { margin-left: 0.6rem; color: var(--faded-ink); white-space: nowrap; }
.actions { grid-column: 1 / 3; display: flex; flex-wrap: wrap; gap: 0.25rem; }
.end { margin-left: auto; }

@media (width < 36rem) {
  main { padding: 0.6rem; }
  h2 { font-size: 1.3rem; }
  .starters { width: 100%; }
  .starters > :global(button) { flex: auto; padding-inline: 0.5rem; }
}
