.desk {
  display: grid;
  grid-template: auto minmax(0, 1fr) / minmax(0, 1fr);
  gap: 0.7rem;
  max-width: 105rem;
  height: 100dvh;
  min-height: 40rem;
  margin: auto;
  padding: 0.7rem 1.1rem 1rem;
  background: none;
  color: var(--paper-front);
}

header { display: flex; flex-wrap: wrap; gap: 0.5rem 1rem; align-items: center; }
h1 { display: flex; flex: 1; gap: 0.6rem; align-items: center; font-size: 1.5rem; white-space: nowrap; }
h1 svg { flex: none; width: 2em; }
.openers { display: flex; gap: 0.4rem; }

main {
  display: grid;
  grid-template: "bench copy" minmax(0, 1fr) "timeline timeline" auto / minmax(0, 7fr) minmax(0, 3fr);
  gap: 0.9rem;
}

.workbench {
  position: relative;
  grid-area: bench;
  display: grid;
  grid-template: auto minmax(0, 1fr) auto / minmax(0, 1fr);
  gap: 0.3rem;
  padding: 0.75rem 0.9rem;
  overflow: hidden;
}

hgroup { display: flex; gap: 0.1rem 1rem; align-items: center; min-height: 2.6rem; }

h2 {
  flex: none;
  max-width: 70%;
  color: var(--gold);
  font-size: 1.6rem;
  font-style: italic;
  overflow-wrap: anywhere;
  white-space: pre-wrap;
}

hgroup p { margin: 0; color: var(--paper-front); line-height: 1.3; }

@media (width < 60rem) {
  .desk { height: auto; padding: 0.6rem; }
  header { column-gap: 0.5rem; }
  h1 { font-size: min(1.2rem, 4.7vw); }
  main { grid-template: "bench" "timeline" "copy" / minmax(0, 1fr); gap: 0.6rem; }
  .workbench { padding: 0.6rem; }
  hgroup { flex-direction: column; align-items: start; }
  h2 { max-width: 100%; font-size: 1.3rem; }
}

/* On an upright phone, the brief scrolls away, and then the town stays put while the rest goes on. */
@media (width < 36rem) and (height >= 38rem) {
  .workbench { position: sticky; top: -5.5rem; z-index: 1; }
  hgroup { min-height: 5rem; }
}

/* On a phone held sideways, the town and the timeline share the first screen. */
@media (36rem <= width < 60rem) and (height < 32rem) {
  .desk { gap: 0.4rem; padding-top: 0.4rem; }
  h1 { font-size: clamp(0.94rem, 2.15vw, 1.1rem); }

  main {
    grid-template:
      "bench timeline" minmax(calc(100svh - 3.9rem), auto)
      "copy copy" / minmax(0, 1fr) 22.5rem;
  }

  .workbench { padding: 0.4rem 0.5rem; }
  hgroup { display: block; min-height: 0; line-height: 1.2; }
  h2, hgroup p { display: inline; }
  h2 { margin-right: 0.5rem; font-size: 1.1rem; }
  hgroup p { font-size: 0.8rem; }
}
