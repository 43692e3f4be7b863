svg { width: 100%; height: 100%; min-height: 0; overflow: visible; user-select: none; touch-action: none; }
rect { fill: transparent; }
.ready { cursor: grab; }
.ready:active { cursor: grabbing; }

@media (width < 60rem) {
  svg { height: auto; max-height: 70vh; }
}

@media (width < 36rem) and (height >= 38rem) {
  svg { max-height: var(--phone-mat-height); }
}
