.rule { stroke: var(--chalk); stroke-opacity: 0.28; }
.guide { stroke: #f2a516; stroke-width: 5; pointer-events: none; }
.guide.faint { stroke-width: 3; opacity: 0.6; }

.pin { cursor: pointer; outline: none; }
.target { fill: transparent; }
.head { fill: var(--mat-dark); stroke: var(--chalk); stroke-width: 1.2; transition: fill 0.15s; }
text { fill: var(--chalk); font-size: 18px; font-weight: bold; text-anchor: middle; dominant-baseline: central; }

.pin:hover .head { stroke-width: 3; }
.pin:focus-visible .target { stroke: white; stroke-width: 2.5; r: 23px; }
.pin[aria-disabled="true"] { opacity: 0.35; cursor: default; }
.pin[aria-pressed="true"] .head { fill: var(--gold); stroke: var(--gold); }
.pin[aria-pressed="true"] text { fill: var(--ink); }
.landing .head { stroke: var(--gold); stroke-width: 3.5; }
.landing text { fill: var(--gold); }

.diagram { fill: none; stroke: var(--red); stroke-width: 4; stroke-linecap: round; pointer-events: none; }
.ends { stroke-width: 2; }
.crease { stroke-width: 3; stroke-dasharray: 10 10; }
.tip { fill: var(--red); stroke: none; }

@media (width < 36rem), (width < 60rem) and (height < 32rem) {
  .head { r: 25px; }
  text { font-size: 30px; }
}
