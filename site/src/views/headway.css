.headway { display: grid; gap: 0.3rem; min-width: 0; }
p { margin: 0; font-variant-numeric: tabular-nums; }
progress { width: 100%; }
