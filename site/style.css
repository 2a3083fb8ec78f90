@import "stet/look";

@palette { color: #2f5fb3; gray: warm; buttons: ink }

:root {
  --font-heading: "Iowan Old Style", "Palatino Linotype", Charter, Georgia, serif;
  --paper: light-dark(#f6f3ec, #161513);
  --estimate: light-dark(#2b6cd4, #78a9ff);
  --hatch: light-dark(#3a2f1c26, #ffffff24);
  --hatching: repeating-linear-gradient(135deg, var(--hatch) 0 1.5px, transparent 1.5px 5px);
}

/* Whatever belongs to a level takes its color from the level's rank. */
.rank-0 { --level: light-dark(#bd4530, #f28b78); }
.rank-1 { --level: light-dark(#96690a, #e3b54c); }
.rank-2 { --level: light-dark(#227a52, #62c797); }
.rank-3 { --level: light-dark(#7a4bb5, #bb9af0); }
.rank-4 { --level: light-dark(#0e7686, #58c5d6); }
.rank-5 { --level: light-dark(#b23a7e, #f08cc2); }
.rank-6 { --level: light-dark(#5c7012, #b3cc5a); }

html, body { background: var(--paper); }
h1, h2, h3, p { margin: 0; }
h2, h3 { font-family: var(--font-heading); }
h2 { font-size: 1.6rem; line-height: 1.2; }
h3 { font-size: 1.1rem; }

.app { max-width: 88rem; margin: 0 auto; padding: 0 clamp(0.6rem, 2vw, 1.5rem) 3rem; }

.masthead { display: flex; flex-wrap: wrap; align-items: center; gap: 0.25rem 2rem; padding: 0.6rem 0; margin-bottom: 0.4rem; }
.masthead .end { --gap: 0.4rem; margin-left: auto; }
.masthead h1 { display: flex; align-items: center; gap: 0.5rem; font-size: 1.15rem; }
.masthead h1 svg { color: var(--primary-text); }

/* Each screen begins with a heading, and its main controls beside that. */
.intro { display: flex; flex-wrap: wrap; align-items: end; justify-content: space-between; gap: 0.75rem 2rem; }
.intro hgroup { flex: 1 1 22rem; max-width: 46rem; }
.intro hgroup p { margin-top: 0.3rem; color: var(--muted-foreground); }

/* A screen that's laid out as the sheet that it prints. */
.paper { width: 100%; max-width: 60rem; margin-inline: auto; padding: clamp(0.75rem, 3vw, 2rem); }

@media print {
  :root { --paper: white; }
  .masthead, .screen-only { display: none; }
  .app, .paper { padding: 0; border: 0; box-shadow: none; }
}
