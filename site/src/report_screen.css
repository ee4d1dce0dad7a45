/* What runs down the report is spaced by margins and not gaps, so the same rules serve on paper,
   where it has to be plain blocks. The end of style.css has all that's different there. */
.sections > :not(:last-child) { margin-bottom: 2rem }
.sections section > :not(:last-child) { margin-bottom: 1.25rem }
:is(.results, .accepted) > :not(:last-child) { margin-bottom: 1rem }
.finding > :global(:not(:last-child)) { margin-bottom: 0.8rem }
.untested > :not(:last-child) { margin-bottom: 0.6rem }
:is(.identity, .accepted li) > :global(:not(:last-child)) { margin-bottom: 0.4rem }

/* In a grid, a notice's own margin adds to the one above it. */
.identity { display: grid }
.counts { display: grid; gap: 0.4rem }
li { margin: 0 }
.results :global(tr) { --row-background: var(--card) }

.totals { display: grid; grid-template-columns: repeat(auto-fit, minmax(7.9rem, 1fr)); gap: 0.5rem }
.totals > div { flex: auto; padding: 0.6rem 0.7rem; border: 1px solid var(--border); border-radius: var(--radius); background: var(--card) }
.totals dt { display: flex; align-items: center; gap: 0.3rem; font-size: 0.82rem; white-space: nowrap }
.totals dd { font: 600 2rem/1.2 var(--font-heading) }

/* Five counts only fit on one line if each is as wide as its words. */
.totals:has(> :nth-child(5)) { display: flex; flex-wrap: wrap }

.finding header, .finding footer { display: flex; justify-content: space-between; align-items: baseline; gap: 0.75rem }
.finding footer :global(button) { flex: none }

h3 { display: flex; align-items: baseline; gap: 0.55rem; font-size: 1.05rem; line-height: 1.3 }

.count {
  flex: none;
  min-width: 1.6rem;
  border-radius: 1rem;
  background: var(--destructive-fill);
  color: var(--destructive-foreground);
  font-size: 0.85rem;
  line-height: 1.6rem;
  text-align: center;
  print-color-adjust: exact;
}

.contrast {
  --term-gap: 0.4rem;
  --inset: 0.9rem;
  display: grid;
  grid-template-columns: min-content minmax(0, 1fr);
  align-items: baseline;
  gap: var(--term-gap) 1rem;
  padding: 0.75rem var(--inset);
  border-radius: var(--radius);
  background: var(--muted);
}

.contrast dt { overflow-wrap: normal; font-size: 0.85rem; color: var(--muted-foreground) }
.finding .actual { font-weight: 600; color: var(--destructive) }
.consequences { font-size: 0.9rem }

.accepted { padding: 0 }
.accepted li { display: block }
.accepted :global(.status-icon) { translate: 0 0.15rem }

.untested { padding: 0 }
.untested li { display: flex; align-items: baseline; gap: 0.6rem }
.untested :global(.status-icon) { translate: 0 0.15rem }
.untested small { display: block }
