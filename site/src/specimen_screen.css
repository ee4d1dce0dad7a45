.checks { display: grid; gap: 1.1rem }

h3 { margin-bottom: 0.35rem; font-size: 0.9rem; color: var(--muted-foreground) }

ul { padding: 0; border: 1px solid var(--border); border-radius: var(--radius); background: var(--card) }

li {
  display: grid;
  grid-template-columns: 7.6rem minmax(0, 1fr) auto;
  align-items: center;
  gap: 0.5rem;
  margin: 0;
  padding: 0.4rem 0.4rem 0.4rem 0.7rem;
  font-size: 0.93rem;
  line-height: 1.35;
  transition: background 0.25s;
}

li + li { border-top: 1px solid var(--border) }
li:first-child { border-radius: var(--radius) var(--radius) 0 0 }
li:last-child { border-end-start-radius: var(--radius); border-end-end-radius: var(--radius) }

.key { white-space: nowrap }
.lit { background: color-mix(in srgb, var(--marker) 28%, var(--card)); box-shadow: inset 4px 0 var(--marker) }

.details { container-type: inline-size; padding-top: 1.1rem }

@container (max-width: 28rem) {
  li { grid-template-columns: minmax(0, 1fr) auto; row-gap: 0.1rem }
  li > span:not(.key) { grid-area: 2 / 1 / auto / -1 }
}
