h1 { font-size: clamp(1.6rem, 3vw, 2.1rem) }
#question-title { outline: none }

.progress { display: grid; gap: 0.3rem; width: min(100%, 22rem); font-size: 0.85rem; color: var(--muted-foreground) }

.cells { display: flex; gap: 3px }
.cells span { flex: 1; height: 0.6rem; border-radius: 2px; background: var(--accent); transition: background 0.25s }
.cells .cell-same { background: var(--success-mark) }
.cells .cell-different { background: var(--destructive-fill) }
.cells .cell-accepted { background: var(--ring) }
.cells .cell-untested { background: repeating-linear-gradient(135deg, var(--warning-mark) 0 2px, transparent 2px 4px) }

.finished { justify-items: start }

ol { columns: 22rem 2; column-gap: 2.25rem; margin-top: 0.75rem; padding: 0; list-style: none }
li { margin: 0; border-top: 1px solid var(--border); break-inside: avoid }

li button {
  display: flex;
  align-items: center;
  gap: 0.6rem;
  width: 100%;
  padding: 0.45rem 0.5rem;
  border-radius: 0;
  font-size: 0.93rem;
  text-align: start;
}

li button:enabled:hover { background: var(--secondary) }
li button:disabled { color: var(--muted-foreground); opacity: 1 }
li button[aria-current] { background: var(--card); box-shadow: inset 4px 0 var(--marker); font-weight: 600 }
li small { flex: none; margin-left: auto; color: var(--muted-foreground) }

/* With forced colors, the look gives what's current the system's color for highlighted text, and
   leaves its other colors as they're written. So those have to be the system's too. */
@media (forced-colors: active) {
  li button[aria-current]:enabled { background: Highlight; color: HighlightText; box-shadow: none }
  li button[aria-current] > :global(*) { color: inherit }
}
