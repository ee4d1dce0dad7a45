.specimen {
  container-type: inline-size;
  overflow: clip;
  border: 2px solid var(--foreground);
  border-radius: 14px;
  background: var(--card);
  box-shadow: 5px 5px 0 var(--marker);
  scroll-margin: 4.5rem;
}

header { display: flex; justify-content: space-between; align-items: baseline; gap: 1rem; padding: 0.65rem 1rem }
header h2 { flex: none }

.result { font-size: 0.9rem; font-weight: 600; line-height: 1.15; color: var(--success) }

.stage {
  display: grid;
  grid-template-columns: 1fr minmax(0, 15rem) 1fr;
  align-items: start;
  gap: 0.9rem;
  min-height: 19.5rem;
  padding: 1.25rem 1rem;
  border-block: 1px solid var(--border);
  background: radial-gradient(var(--border) 1px, transparent 1.5px) 0 0 / 14px 14px, var(--muted);
}

.neighbor { border: 1px solid var(--input); background: var(--card) }
.neighbor:first-child { justify-self: start }
.neighbor:last-child { place-self: end }

@container (max-width: 30rem) {
  .stage { grid-template: auto 1fr auto / minmax(0, 1fr); min-height: 24rem }
}

/* The ring shows the specimen's own focus. It's dashed while the browser's is somewhere else. */
.stage :global(.has-focus) { outline: 2px dashed var(--foreground); outline-offset: 2px }
.stage:focus-within :global(.has-focus) { outline-style: solid; outline-width: 3px }
.stage :global(.has-focus:not(.item)) { box-shadow: 0 0 0 7px var(--marker) }
.stage :global(.item.has-focus) { outline-color: var(--on-marker); outline-offset: -2px }

.readout {
  display: grid;
  grid-template-columns: auto minmax(0, 1fr);
  align-items: baseline;
  gap: 0.5rem 1rem;
  padding: 0.8rem 1rem;
  font-size: 0.9rem;
}

dt { font-size: 0.8rem; color: var(--muted-foreground) }

.trail { display: flex; flex-wrap: wrap; align-items: center; gap: 0.3rem; min-height: 1.7rem }
.trail :global(kbd:last-child) { background: var(--marker); color: var(--on-marker) }
.speech { font-style: italic }

.keycap {
  display: inline-block;
  height: auto;
  min-width: 1.7rem;
  padding: 0.1rem 0.45rem;
  border: 1px solid var(--input);
  border-bottom-width: 3px;
  border-radius: 6px;
  background: var(--card);
  color: var(--foreground);
  font: 600 0.8rem/1.5 var(--font-sans);
  text-align: center;
  white-space: nowrap;
}
