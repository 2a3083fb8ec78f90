.fields { display: grid; grid-template-columns: 1fr 7rem; gap: 0.75rem; }
.dropping { outline: 2px dashed var(--primary); }

textarea {
  height: 15rem;
  field-sizing: fixed;
  font: 0.85rem/1.6 ui-monospace, Menlo, Consolas, monospace;
  white-space: pre;
  tab-size: 12;
}

.queries { display: grid; gap: 0.4rem; max-height: 13rem; margin: 0; padding: 0; overflow: auto; list-style: none; }
.queries:not(:has(li)) { display: none; }
.queries li { padding: 0.4rem 0.7rem; border-radius: 6px; background: var(--muted); font-size: 0.85rem; overflow-wrap: anywhere; }
.queries .fault { background: color-mix(in srgb, var(--destructive) 10%, transparent); }
.queries label { margin-top: 0.3rem; }
