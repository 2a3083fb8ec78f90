.method { display: grid; grid-template-columns: repeat(auto-fit, minmax(16rem, 1fr)); gap: 1rem 2.5rem; margin-top: 0.75rem; }
p { margin-top: 0.25rem; color: var(--muted-foreground); font-size: 0.85rem; }
