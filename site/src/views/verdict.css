.averages { display: grid; flex: 0 1 27rem; grid-template-columns: 1fr 1fr; align-items: end; gap: 1.25rem; margin: 0; font-size: 0.78rem; }
dt { margin-bottom: 0.15rem; color: var(--foreground); font-weight: 600; }
dd { display: grid; grid-template-columns: 3.7rem 1fr auto; align-items: center; gap: 0.4rem; margin: 0; color: var(--muted-foreground); white-space: nowrap; }
.this { color: var(--foreground); }
.bar { height: 6px; border-radius: 3px; background: var(--hatch); }
.bar i { display: block; height: 100%; border-radius: inherit; background: currentColor; }
