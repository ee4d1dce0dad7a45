@import "stet/look";

@palette { color: #4338ca; gray: warm }

:root {
  --font-heading: "Iowan Old Style", "Palatino Linotype", Palatino, Georgia, "Liberation Serif", serif;
  --font-size: 16px;
  --radius: 10px;
  --section-gap: 1.75rem;
  --paper: light-dark(#faf7f1, #171615);
  --marker: #ffd93b;
  --on-marker: #1c1917;
}

body, .shell { background: var(--paper) }

h1, h2, h3, h4, p, ol, ul, dl, dd { margin: 0 }
h1, h2 { font-family: var(--font-heading); letter-spacing: -0.01em; text-wrap: balance }
h1 { font-size: clamp(1.9rem, 4vw, 2.6rem); line-height: 1.15 }
h2 { font-size: 1.45rem; line-height: 1.2 }
h3 { font-family: var(--font-sans) }

@media (max-width: 30rem) {
  .brand { font-size: 0.95rem; line-height: 1.1 }
}

.screen {
  display: grid;
  align-content: start;
  gap: var(--section-gap);
  width: 100%;
  max-width: 76rem;
  margin-inline: auto;
  padding: 2rem clamp(1rem, 3vw, 2rem) 4rem;
}

.screen > *, .two-up > * { min-width: 0 }
.screen { overflow-wrap: anywhere }

.screen-header { display: flex; flex-wrap: wrap; justify-content: space-between; align-items: end; gap: 1rem }

.lede { max-width: 46rem; margin-top: 0.6rem; font-size: 1.08rem; color: var(--muted-foreground) }

.eyebrow {
  font: 600 0.75rem/1.4 var(--font-sans);
  letter-spacing: 0.08em;
  text-transform: uppercase;
  color: var(--muted-foreground);
}

.badge { font-size: 0.75rem; white-space: nowrap }

.panel { display: grid; grid-template-columns: minmax(0, 1fr); gap: 1rem }

/* Something that's boxed has a panel's look, and lays out its own contents. */
.panel, .boxed {
  padding: clamp(1rem, 2.5vw, 1.5rem);
  border: 1px solid var(--border);
  border-radius: 14px;
  background: var(--card);
}

.two-up { display: grid; gap: var(--section-gap); align-items: start }

@media screen and (min-width: 60rem) {
  .two-up { grid-template-columns: 1fr 1fr; gap: 2.25rem }
}

/* A column only follows the scroll if there's room to see all of it. */
@media screen and (min-width: 60rem) and (min-height: 45rem) {
  .follows { position: sticky; top: 4.5rem }
}

/* A radio button that's drawn as a tile, with its label and perhaps a hint. */
.tile {
  display: grid;
  grid-template-columns: auto 1fr;
  align-content: start;
  align-items: start;
  gap: 0.1rem 0.6rem;
  padding: 0.65rem 0.8rem;
  border: 1px solid var(--border);
  border-radius: var(--radius);
  background: var(--card);
  cursor: pointer;

  & input { margin: 0.1rem 0 0 }
  & small { grid-column: 2; font-size: 0.82rem; line-height: 1.35 }
  & span { line-height: 1.35 }
  &:hover { border-color: var(--input) }
  &:has(:checked) { border-color: var(--ring); background: var(--selected) }
}

/* All that's different on paper. */
@media print {
  body, .shell { background: none }
  .shell > header, .on-screen { display: none }

  /* When a page break pushes something down inside a grid or a flex box, Chromium may not make room
     for it, and prints what follows on top. So in a report, each of those either becomes a plain
     block that can run on over the sheets, or is kept whole. */
  .screen { display: block; padding: 0 }
  .screen .runs-on { display: block }
  :is(.screen, .two-up.runs-on) > :not(:last-child) { margin-bottom: var(--section-gap) }

  .counts, .identity .caveat, .sections :is(.alert, h3), .finding header, .untested li,
  .results tr { break-inside: avoid }

  /* An entry that fits on one sheet isn't split, and the table's heading stays with it. */
  .finding, .accepted li { break-inside: avoid }
  .results h2 { break-after: avoid }

  /* A term such as “Expected” hangs in the margin of its text's first line, so no break can part
     them. That margin is the box's usual inset, and room for “Workaround”. */
  .screen .contrast {
    --term-width: 6rem;
    padding-left: calc(var(--inset) + var(--term-width));

    & dt { display: inline-block; min-width: var(--term-width); margin-left: calc(-1 * var(--term-width)); padding-right: 0.5rem }
    & dd, & p { display: inline }
    & dd:not(:last-child)::after { content: ""; display: block; margin-bottom: var(--term-gap) }
  }
}
