@import "stet/look";

@palette { color: #4338ca; gray: warm }

:root {
  --font-heading: "Iowan Old Style", "Palatino Linotype", Palatino, Georgia, "Liberation Serif", serif;
  --font-size: 16px;
  --radius: 10px;
  --paper: light-dark(#faf7f1, #171615);
  --marker: #ffd93b;
  --on-marker: #1c1917;
}

body, .shell { background: var(--paper) }

h1, h2, h3, h4, p, ol, ul, dl, dd { margin: 0 }
h1, h2 { font-family: var(--font-heading); letter-spacing: -0.01em; text-wrap: balance }
h1 { font-size: clamp(1.9rem, 4vw, 2.6rem); line-height: 1.15 }
h2 { font-size: 1.45rem; line-height: 1.2 }
h3 { font-family: var(--font-sans) }

@media (max-width: 30rem) {
  .brand { font-size: 0.95rem; line-height: 1.1 }
}

.screen {
  display: grid;
  align-content: start;
  gap: 1.75rem;
  width: 100%;
  max-width: 76rem;
  margin-inline: auto;
  padding: 2rem clamp(1rem, 3vw, 2rem) 4rem;
}

.screen > *, .two-up > * { min-width: 0 }
.screen { overflow-wrap: anywhere }

.screen-header { display: flex; flex-wrap: wrap; justify-content: space-between; align-items: end; gap: 1rem }

.lede { max-width: 46rem; margin-top: 0.6rem; font-size: 1.08rem; color: var(--muted-foreground) }

.eyebrow {
  font: 600 0.75rem/1.4 var(--font-sans);
  letter-spacing: 0.08em;
  text-transform: uppercase;
  color: var(--muted-foreground);
}

.badge { font-size: 0.75rem; white-space: nowrap }

.panel {
  display: grid;
  grid-template-columns: minmax(0, 1fr);
  gap: 1rem;
  padding: clamp(1rem, 2.5vw, 1.5rem);
  border: 1px solid var(--border);
  border-radius: 14px;
  background: var(--card);
}

.two-up { display: grid; gap: 1.75rem; align-items: start }

@media screen and (min-width: 60rem) {
  .two-up { grid-template-columns: 1fr 1fr; gap: 2.25rem }
}

/* A column only follows the scroll if there's room to see all of it. */
@media screen and (min-width: 60rem) and (min-height: 45rem) {
  .follows { position: sticky; top: 4.5rem }
}

/* A radio button that's drawn as a tile, with its label and perhaps a hint. */
.tile {
  display: grid;
  grid-template-columns: auto 1fr;
  align-content: start;
  align-items: start;
  gap: 0.1rem 0.6rem;
  padding: 0.65rem 0.8rem;
  border: 1px solid var(--border);
  border-radius: var(--radius);
  background: var(--card);
  cursor: pointer;

  & input { margin: 0.1rem 0 0 }
  & small { grid-column: 2; font-size: 0.82rem; line-height: 1.35 }
  & span { line-height: 1.35 }
  &:hover { border-color: var(--input) }
  &:has(:checked) { border-color: var(--ring); background: var(--selected) }
}

@media print {
  body, .shell { background: none }
  .shell > header, .on-screen { display: none }

  /* It runs over several sheets, so it can't be a grid. report_screen.css says why. */
  .screen { display: block; padding: 0 }
  .screen > :not(:last-child) { margin-bottom: 1.75rem }
}
