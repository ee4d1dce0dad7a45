.sections { display: grid; grid-template-columns: minmax(0, 1fr); gap: 2rem }
.identity, .counts { display: grid; gap: 0.4rem }
.results :global(tr) { --row-background: var(--card) }

.totals { display: grid; grid-template-columns: repeat(auto-fit, minmax(7.9rem, 1fr)); gap: 0.5rem }
.totals > div { flex: auto; padding: 0.6rem 0.7rem; border: 1px solid var(--border); border-radius: var(--radius); background: var(--card) }
.totals dt { display: flex; align-items: center; gap: 0.3rem; font-size: 0.82rem; white-space: nowrap }
.totals dd { font: 600 2rem/1.2 var(--font-heading) }

/* Five counts only fit on one line if each is as wide as its words. */
.totals:has(> :nth-child(5)) { display: flex; flex-wrap: wrap }

.finding { gap: 0.8rem; break-inside: avoid }
.finding header, .finding footer { display: flex; justify-content: space-between; align-items: baseline; gap: 0.75rem }
.finding footer :global(button) { flex: none }

h3 { display: flex; align-items: baseline; gap: 0.55rem; font-size: 1.05rem; line-height: 1.3 }

.count {
  flex: none;
  min-width: 1.6rem;
  border-radius: 1rem;
  background: var(--destructive-fill);
  color: var(--destructive-foreground);
  font-size: 0.85rem;
  line-height: 1.6rem;
  text-align: center;
  print-color-adjust: exact;
}

.contrast {
  display: grid;
  grid-template-columns: min-content minmax(0, 1fr);
  align-items: baseline;
  gap: 0.4rem 1rem;
  padding: 0.75rem 0.9rem;
  border-radius: var(--radius);
  background: var(--muted);
}

.contrast dt { overflow-wrap: normal; font-size: 0.85rem; color: var(--muted-foreground) }
.finding .actual { font-weight: 600; color: var(--destructive) }
.consequences { font-size: 0.9rem }

.accepted { display: grid; gap: 1rem; padding: 0 }
.accepted li { display: grid; gap: 0.4rem; margin: 0; break-inside: avoid }
.accepted :global(.status-icon) { translate: 0 0.15rem }

.untested { display: grid; gap: 0.6rem; padding: 0 }
.untested li { display: flex; align-items: baseline; gap: 0.6rem; margin: 0 }
.untested :global(.status-icon) { translate: 0 0.15rem }
.untested small { display: block }

/* When a page break pushes something down inside a grid or a flex box, Chromium may not make room
   for it, and prints what follows on top. So on paper, each box is a plain block or is kept whole. */
@media print {
  .screen-header, .two-up, .identity, .sections, .stack, .panel, .finding footer, .contrast,
  .accepted, .accepted li, .untested { display: block }

  .counts, .identity :global(.caveat), .alert, h3, .finding header, .untested li,
  .results :global(tr) { break-inside: avoid }

  .results h2 { break-after: avoid }

  /* These stand in for the gaps. */
  .sections > :not(:last-child) { margin-bottom: 2rem }
  .summary > :not(:last-child) { margin-bottom: 1.75rem }
  .stack > :not(:last-child) { margin-bottom: 1.25rem }
  :is(.results, .accepted) > :not(:last-child) { margin-bottom: 1rem }
  .finding > :global(:not(:last-child)) { margin-bottom: 0.8rem }
  .untested > :not(:last-child) { margin-bottom: 0.6rem }
  :is(.identity, .accepted li) > :global(:not(:last-child)) { margin-bottom: 0.4rem }

  /* A term hangs in the margin of its text's first line, so no break can part them. */
  .contrast { padding-left: 6.9rem }
  .contrast dt { display: inline-block; min-width: 6rem; margin-left: -6rem; padding-right: 0.5rem }
  .contrast dd, .contrast :global(p) { display: inline }
  .contrast dd:not(:last-child)::after { content: ""; display: block; margin-bottom: 0.4rem }
}
