/* A finger paints along a row, and still scrolls the page up and down. */
svg {
  --lettering: var(--chalk);
  --behind-lettering: transparent;
  width: 100%;
  height: 100%;
  min-height: 0;
  overflow: visible;
  user-select: none;
  touch-action: pan-y pinch-zoom;
  -webkit-tap-highlight-color: transparent;
}

.spot { fill: transparent; stroke: transparent; stroke-width: 4; outline: none; cursor: crosshair; }
.hole { stroke: rgb(198 226 214 / 0.3); stroke-width: 2; stroke-dasharray: 8 8; }
.spot:focus-visible { stroke: var(--red); stroke-width: 8; stroke-dasharray: none; }

@media (hover: hover) {
  .spot:hover { fill: rgb(255 205 74 / 0.25); stroke: #f2a516; }
}

@media (width < 60rem) {
  svg { height: auto; max-height: 34rem; }

  /* A square that gets the focus has to come out from under the remark. */
  .spot { scroll-margin-bottom: 5rem; }
}

/* The height is fixed, so that the buttons below hold still as they resize the sheet. */
@media (width < 44rem) {
  svg { height: min(26rem, 105vw); }
}
