.level-chip {
  padding: 0.05rem 0.45rem;
  border-radius: 1rem;
  background: color-mix(in srgb, var(--level) 11%, transparent);
  color: var(--level);
  font-size: 0.78rem;
  font-weight: 650;
}
