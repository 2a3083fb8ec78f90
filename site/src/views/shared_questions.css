.halves { display: grid; grid-template-columns: minmax(0, 1fr) minmax(0, 2fr); gap: 1rem 2rem; align-items: start; }
textarea { min-height: 8rem; font: 0.85rem/1.6 ui-monospace, Menlo, Consolas, monospace; white-space: pre; }
.average { margin-left: 0.3rem; }
.standing { margin-inline: 0.3rem 0; }
.halves :global(td.wrap) { min-width: 0; }

.faults { display: grid; gap: 0.4rem; max-height: 13rem; margin: 0; padding: 0; overflow: auto; list-style: none; }
.faults:not(:has(li)) { display: none; }
.faults li { padding: 0.4rem 0.7rem; border-radius: 6px; background: color-mix(in srgb, var(--destructive) 10%, transparent); font-size: 0.85rem; overflow-wrap: anywhere; }

@media (max-width: 50rem) {
  .halves { grid-template-columns: minmax(0, 1fr); }
}
