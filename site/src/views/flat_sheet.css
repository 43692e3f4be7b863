.caption { fill: var(--lettering, var(--faded-ink)); font: italic 32px var(--font-heading); }
.backing { fill: var(--mat); }
.border { stroke: #94845f; stroke-width: 5; }

/* The stroke keeps a letter legible where a leap's dots pass under it. */
.letter {
  fill: var(--lettering, var(--ink));
  stroke: var(--behind-lettering, #fdf8ea);
  stroke-width: 6;
  stroke-linejoin: round;
  paint-order: stroke;
  font-size: 30px;
  font-weight: bold;
  text-anchor: middle;
  dominant-baseline: central;
}
