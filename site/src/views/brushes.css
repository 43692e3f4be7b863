fieldset { display: block; min-width: 0; margin: 0; padding: 0; border: 0; }
legend { margin: 0 0 0.4rem; padding: 0; font: bold 1.15rem var(--font-heading); }
legend span { margin-left: 0.3rem; color: var(--faded-ink); font: 1rem var(--font-sans); }

.swatches { display: grid; grid-template-columns: repeat(5, minmax(0, 1fr)); gap: 0.5rem; }
label { position: relative; display: grid; grid-template-columns: minmax(0, 1fr); gap: 0.2rem; align-content: start; margin: 0; font-weight: normal; }
label span { width: 100%; color: var(--faded-ink); font-size: 0.75rem; line-height: 1.1; text-align: center; }

/* The button itself is a clear sheet over its picture. */
input { position: absolute; inset: 0; z-index: 1; width: 100%; height: 100%; margin: 0; opacity: 0; cursor: pointer; }

svg { width: 100%; border-radius: 0.25rem; background: var(--paper-front); box-shadow: 0 0 0 1px #b8aa86; transition: transform 0.15s; }
.hole { fill: var(--mat); stroke: #94845f; stroke-width: 4; }
input:hover + svg { transform: scale(1.05); }
input:checked + svg { box-shadow: 0 0 0 3px var(--red), 0 3px 8px rgb(0 0 0 / 0.4); transform: rotate(-4deg); }
input:checked ~ span { color: var(--ink); font-weight: bold; }
input:focus-visible + svg { outline: 2px solid var(--ink); outline-offset: 4px; }

@media (width < 60rem) {
  .swatches { grid-template-columns: repeat(7, minmax(0, 1fr)); gap: 0.35rem; }
  label span { display: none; }
}
