.figures { font-size: 0.82rem; font-variant-numeric: tabular-nums; }
