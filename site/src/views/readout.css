.readout { min-height: 6.2rem; margin-top: 0.5rem; padding: 0.5rem 0.75rem; border: 1px solid var(--border); border-radius: 8px; background: var(--card); font-size: 0.82rem; font-variant-numeric: tabular-nums; }
p:not(.warning) { color: var(--muted-foreground); }

/* It sits in the corner that a rising curve leaves empty. */
@media (min-width: 640px) {
  .readout { position: absolute; right: 3%; bottom: 26%; width: 15rem; min-height: 0; opacity: 0.95; pointer-events: none; }
}
