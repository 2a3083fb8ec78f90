.blocks { display: grid; grid-template-columns: repeat(auto-fill, minmax(11.5rem, 1fr)); gap: 1rem 2rem; align-items: start; }
.blocks :global(th), .blocks :global(td) { height: auto; padding: 0.2rem 0.4rem; }
.blocks :global(tr:has(.flag)) { --row-background: var(--muted); }
.blocks :global(td.wrap) { min-width: 0; overflow-wrap: anywhere; }
.flag { color: var(--muted-foreground); }
.footnotes { display: grid; gap: 0.25rem; color: var(--muted-foreground); font-size: 0.8rem; }

@media print {
  .blocks { grid-template-columns: repeat(4, minmax(0, 1fr)); gap: 1rem 1.25rem; padding-inline: 0.65rem; }
  .blocks > :global(*) { break-inside: avoid; }
  .blocks :global(th), .blocks :global(td) { padding: 0.08rem 0.2rem; font-size: 0.75rem; }
  .blocks :global(.level-chip) { padding: 0; background: none; font-size: 0.7rem; }
}
