.changes { max-height: 26rem; margin: 0; padding: 0; overflow: auto; }
.change + .change { margin-top: 0.6rem; }

h4 { position: sticky; top: 0; display: flex; justify-content: space-between; gap: 0.5rem; margin: 0; padding: 0.3rem 0.5rem; border-radius: 6px; background: var(--muted); font-size: 0.8rem; }
h4 span { color: var(--muted-foreground); font-weight: 400; white-space: nowrap; }

ul { margin: 0; padding: 0; }
li { display: flex; align-items: center; gap: 0.25rem; margin: 0; padding: 0.25rem 0.25rem 0.25rem 0.5rem; }
.who { flex: 1; line-height: 1.25; overflow-wrap: anywhere; }
small { display: block; color: var(--muted-foreground); font-size: 0.72rem; }

/* Beside the chart, the list takes the height that's left, so the page stays still during a pull. */
@media (min-width: 62rem) {
  .changes { flex: 1 1 0px; min-height: 12rem; max-height: none; }
}
