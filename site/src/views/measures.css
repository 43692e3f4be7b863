.measures { display: grid; grid-template-columns: repeat(3, minmax(0, 1fr)); gap: 0.6rem; }
.stepper { display: grid; grid-template-columns: 1fr 1.6rem 1fr; gap: 0.2rem 0; align-items: center; text-align: center; }
span { grid-column: 1 / 4; font: bold 1rem var(--font-heading); white-space: nowrap; }
output { font-size: 1.15rem; font-weight: bold; }

button {
  display: grid;
  place-content: center;
  width: 100%;
  height: 2.4rem;
  padding: 0;
  border: 1.5px solid #b8aa86;
  border-radius: 0.4rem;
  background: #eee5cb;
  touch-action: manipulation;
}

button:enabled:hover { background: #ffe9a8; }
button:disabled { opacity: 0.35; }
