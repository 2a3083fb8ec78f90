@import "stet/look";

@palette { color: #2f5fb3; gray: warm; buttons: ink }

:root {
  --font-heading: "Iowan Old Style", "Palatino Linotype", Charter, Georgia, serif;
  --paper: light-dark(#f6f3ec, #161513);
}

body { background: var(--paper); }
h1, h2, h3, p { margin: 0; }
h2 { font-size: 1.6rem; line-height: 1.2; }
h3 { font-size: 1.1rem; }

.app { max-width: 88rem; margin: 0 auto; padding: 0 clamp(0.6rem, 2vw, 1.5rem) 3rem; }

.masthead { display: flex; flex-wrap: wrap; align-items: center; gap: 0.25rem 2rem; padding: 0.6rem 0; margin-bottom: 0.4rem; }
.masthead h1 { display: flex; align-items: center; gap: 0.5rem; font-size: 1.15rem; }
.masthead h1 svg { color: var(--primary-text); }

/* Each screen begins with a heading, and its main controls beside that. */
.intro { display: flex; flex-wrap: wrap; align-items: end; justify-content: space-between; gap: 0.75rem 2rem; }
.intro hgroup { flex: 1 1 22rem; max-width: 46rem; }
.intro hgroup p { margin-top: 0.3rem; color: var(--muted-foreground); }
