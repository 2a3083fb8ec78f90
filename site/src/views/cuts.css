.cuts { display: grid; grid-template-columns: repeat(auto-fit, minmax(min(18rem, 100%), 1fr)); align-items: start; gap: 0.45rem 2rem; margin: 0; padding: 0; font-variant-numeric: tabular-nums; }
li { display: grid; grid-template-columns: 1fr auto; gap: 0 0.5rem; margin: 0; overflow-wrap: anywhere; }
small { color: var(--muted-foreground); font-size: 0.76rem; }
.count, .fairness { text-align: right; }
.fairness { color: light-dark(#a64b00, #f2a65a); font-weight: 650; }
.fairness.fair { color: var(--estimate); }
