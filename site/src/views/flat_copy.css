section { grid-area: copy; display: grid; grid-template: auto minmax(0, 1fr) auto / minmax(0, 1fr); gap: 0.3rem; }
header { display: flex; align-items: baseline; justify-content: space-between; }
h2 { font-size: 1.15rem; }
p { margin: 0; color: var(--faded-ink); }

#copy { width: 100%; height: 100%; overflow: visible; }
.creases { stroke: #3f6fb5; stroke-width: 5; stroke-dasharray: 15 10; }

.track, .leap { fill: none; stroke-linecap: round; }
.track { stroke: var(--gold); stroke-width: 11; }
.road { stroke: #474b58; stroke-width: 26; }
.leap { stroke: var(--red); stroke-width: 8; stroke-dasharray: 1 14; }
.leap-beat circle { fill: white; stroke: var(--red); stroke-width: 4; }
.leap-beat text { fill: var(--ink); font-size: 25px; font-weight: bold; text-anchor: middle; dominant-baseline: central; }
.van-dot { fill: var(--red); stroke: white; stroke-width: 5; }

.met { fill: rgb(216 65 45 / 0.18); stroke: var(--red); stroke-width: 5; }
.cross { stroke: white; stroke-width: 6; stroke-linecap: round; animation: pop 0.4s ease-out; }
.cross circle { fill: #a8200f; stroke-width: 4; }

ul { display: flex; flex-wrap: wrap; gap: 0 0.8rem; justify-content: center; margin: 0; padding: 0; }
li { display: flex; gap: 0.25rem; align-items: center; margin: 0; color: var(--faded-ink); font-size: 0.8rem; }
li svg { width: 1.25rem; }

@media (width < 60rem) {
  #copy { height: auto; max-height: 32rem; }
}

/* For a run on an upright phone, this takes what the mat, the verdict and the engine's button leave. */
@media (width < 36rem) and (height >= 38rem) {
  section { gap: 0; padding-block: 0.4rem; scroll-margin-bottom: 0.6rem; }
  .watched { height: calc(100svh - var(--phone-mat-height) - 12.5rem); }
  .watched #copy { height: 100%; }
}
