.headway { display: grid; gap: 0.3rem; min-width: 0; }
p { display: flex; gap: 0.4rem; align-items: center; margin: 0; font-variant-numeric: tabular-nums; }
progress { width: 100%; }
