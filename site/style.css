@import "stet/look";

@palette { color: #b0511f; gray: warm }

:root {
  --radius: 6px;
  --font-size: 15px;
  --font-heading: "Iowan Old Style", "Palatino Linotype", Palatino, Georgia, serif;
  --paper: light-dark(#f7f1e6, #1d1815);
  --panel: light-dark(#fffcf6, #272019);
  --rule: light-dark(#e0d4bf, #43382e);

  /* The drawings lie on a dark bench in either scheme. */
  --bench: #14292c;
  --chalk: #e9f1ec;
  --copper: #d98650;
  --allowance: #8d4c29;
  --patina: #7fd6c2;
}

body { background: var(--paper) }

.page {
  display: grid;
  grid-template-columns: 20.5rem minmax(0, 1fr);
  gap: 1.1rem 1.75rem;
  align-items: start;
  max-width: 100rem;
  margin: 0 auto;
  padding: 1.1rem 1.75rem 3rem;
}

.masthead {
  grid-column: 1 / -1;
  display: flex;
  flex-wrap: wrap;
  gap: 0.75rem 2rem;
  align-items: center;
  justify-content: space-between;
}

h1 { font-size: 1.9rem; line-height: 1.15 }

.page > main, .results { display: grid; grid-template-columns: minmax(0, 1fr); gap: 1rem; padding: 0 }
.page > main { position: relative }
.results[inert] { opacity: 0.3; filter: grayscale(1) }

/* A problem floats over the stale plan, so that nothing moves while a number is half typed. */
.problem { position: sticky; top: 1rem; z-index: 2; align-self: start; grid-area: 1 / 1; box-shadow: 0 6px 24px #0003 }
.results { grid-area: 1 / 1 }

@media (width < 52rem) {
  .page { grid-template-columns: minmax(0, 1fr); padding: 1rem 0.85rem 2rem }
}
