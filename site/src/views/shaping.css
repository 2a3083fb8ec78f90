.workbench { display: grid; grid-template-columns: minmax(0, 1fr); gap: 1rem; }
.card { --gap: 0.6rem; padding: clamp(0.6rem, 2vw, 1rem); }
.plot { position: relative; }
aside { display: flex; flex-direction: column; gap: 1rem; }
aside > :last-child { display: flex; flex: 1; flex-direction: column; }
.toolbar { --gap: 0.25rem; }
.toolbar span { margin-right: 0.5rem; font-size: 0.8rem; }

@media (min-width: 62rem) {
  .workbench { grid-template-columns: minmax(0, 1fr) 22rem; }
}
