.near-miss { display: flex; flex-wrap: wrap; align-items: center; justify-content: space-between; gap: 0.25rem 0.6rem; text-align: start; white-space: normal; overflow-wrap: anywhere; }

/* Six columns only fit a phone on its side if each takes just the room that it needs. */
@media screen and (max-width: 62rem) {
  .paper :global(table) { min-width: 0; table-layout: auto; }
}

@media print {
  .paper :global(th:has(.screen-only)) { display: none; }
}
