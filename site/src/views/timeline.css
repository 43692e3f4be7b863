.timeline {
  grid-area: timeline;
  display: grid;
  grid-template: "tools ignition" auto "slots ignition" auto / minmax(0, 1fr) 10.5rem;
  gap: 0.5rem 1rem;
}

.ignition {
  grid-area: ignition;
  flex-direction: column;
  height: auto;
  font: bold 1.15rem var(--font-heading);
}

.ignition :global(svg) { width: 1.9rem; height: 1.9rem; }

ol { grid-area: slots; display: flex; margin: 0; padding: 0; list-style: none; }
li { position: relative; flex: 1; min-width: 0; margin: 0; padding: 0 3px; }
.last { flex: 0 0 3.5rem; align-self: end; }

.progress { height: 5px; margin: 0 -3px 6px; background: #ddd2b4; }
.progress div { height: 100%; background: var(--red); }

.slot {
  position: relative;
  display: grid;
  place-content: center;
  justify-items: center;
  gap: 0;
  width: 100%;
  height: 4.2rem;
  padding: 0;
  border: 1.5px dashed #b8aa86;
  border-radius: 0.4rem;
  font-weight: bold;
  white-space: nowrap;
  user-select: none;
}

.slot small { position: absolute; top: 0.15rem; left: 0.4rem; color: var(--faded-ink); }
.slot :global(svg) { width: 1.4rem; height: 1.4rem; margin-top: 0.4rem; color: var(--red); }
.slot.filled { border-style: solid; background: white; box-shadow: 0 2px 3px rgb(0 0 0 / 0.2); }
.slot:where(.last *) { border-style: solid; background: #eee5cb; }
.slot:hover { background: #fffaeb; }
.slot[aria-pressed="true"] { border: 2px solid var(--ink); background: #ffe9a8; }
.slot.carried { transform: translateY(-4px) rotate(-3deg); box-shadow: 0 6px 10px rgb(0 0 0 / 0.3); cursor: grabbing; }
.failed .slot { border: 2px solid var(--red); background: #fbdad2; }

.remove {
  position: absolute;
  top: 12px;
  right: 4px;
  display: grid;
  place-content: center;
  width: 1.5rem;
  height: 1.5rem;
  border-radius: 50%;
  color: var(--faded-ink);
}

.remove:hover { background: var(--red); color: white; }

.tip {
  position: absolute;
  top: -0.4rem;
  left: 50%;
  translate: -50%;
  margin: 0;
  padding: 0 0.45rem;
  border-radius: 1rem;
  background: var(--ink);
  color: var(--gold);
  font-size: 0.75rem;
  font-weight: bold;
  white-space: nowrap;
  animation: pop 0.3s ease-out;
}

@media (width < 72rem) {
  .tip span { display: none; }
}

@media (width < 60rem) {
  .timeline { grid-template: "tools" "slots" "ignition" / minmax(0, 1fr); align-content: space-between; }
  .ignition { flex-direction: row; height: 3rem; }
  .ignition :global(svg) { width: 1.3rem; }
}

@media (width < 44rem), (width < 60rem) and (height < 32rem) {
  ol { display: grid; grid-template-columns: repeat(auto-fill, minmax(max(3.2rem, 16%), 1fr)); row-gap: 0.5rem; }
  .slot { height: 3.5rem; font-size: 0.8rem; }
  .slot :global(svg) { width: 1.1rem; height: 1.1rem; margin-top: 0.9rem; }
}

/* A control that gets the focus has to come out from under the town. */
@media (width < 36rem) and (height >= 38rem) {
  .timeline > :not(.ignition) :global(button) { scroll-margin-top: calc(var(--phone-mat-height) + 7.5rem); }
}
