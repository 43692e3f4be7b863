main { display: grid; grid-template: minmax(0, 1fr) / minmax(0, 1fr) 23rem; gap: 0.9rem; }
.easel { display: grid; grid-template: auto minmax(0, 1fr) auto / minmax(0, 1fr); gap: 0.3rem; padding: 0.75rem 0.9rem; }
.kit { display: flex; flex-direction: column; gap: 1rem; overflow-y: auto; }

.bar { display: flex; gap: 0.4rem; align-items: center; }
.bar button { flex: none; }
.bar button:disabled { opacity: 0.4; }

input {
  flex: 1;
  width: 0;
  height: 2.5rem;
  padding: 0 0.6rem;
  border: 0;
  border-bottom: 1.5px dashed rgb(255 205 74 / 0.5);
  border-radius: 0.4rem 0.4rem 0 0;
  background: rgb(0 0 0 / 0.15);
  color: var(--gold);
  font: italic bold 1.5rem var(--font-heading);
}

input::placeholder { color: var(--chalk); font-weight: normal; opacity: 0.7; }
input:focus { outline: none; border-bottom: 2px solid var(--gold); background: rgb(0 0 0 / 0.3); }

.remark {
  display: grid;
  place-content: center;
  min-height: 3.5rem;
  padding: 0.3rem 1rem;
  border-radius: 0.5rem;
  background: #19443b;
  line-height: 1.35;
  text-align: center;
}

.remark p { margin: 0; overflow-wrap: anywhere; }
.passed { background: var(--gold); color: var(--ink); }
.refused { background: #b93220; color: white; }

/* The page scrolls, and the remark stays in view for as long as the sheet does. */
@media (width < 60rem) {
  main { grid-template: auto / minmax(0, 1fr) 21rem; gap: 0.6rem; align-items: start; }
  .easel { padding: 0.6rem; }
  input { font-size: 1.15rem; }
  .kit { position: sticky; top: 0.4rem; gap: 0.6rem; overflow: visible; }
  .remark { position: sticky; bottom: 0.3rem; padding-inline: 0.6rem; }
}

@media (width < 44rem) {
  main { grid-template: auto auto / minmax(0, 1fr); }
  .kit { position: static; }
  .remark { min-height: 4.4rem; }
}
