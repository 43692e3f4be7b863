svg { width: 100%; height: 100%; min-height: 0; overflow: visible; user-select: none; touch-action: none; }
rect { fill: transparent; }
.ready { cursor: grab; }
.ready:active { cursor: grabbing; }

@media (width < 60rem) {
  svg { height: auto; max-height: 70vh; }
}

@media (width < 36rem) and (height >= 38rem) {
  svg { max-height: var(--phone-mat-height); }
}

@media (36rem <= width < 60rem) and (height < 32rem) {
  svg { height: 100%; max-height: none; contain: size; }
}
