header { display: flex; justify-content: space-between; align-items: baseline; margin-bottom: 0.5rem }

.remaining { font-size: 0.85rem; color: var(--muted-foreground) }

ul {
  display: grid;
  grid-template-columns: repeat(4, 1fr);
  gap: 0.5rem;
  margin: 0;
  padding: 0;
  list-style: none;
}

@media (max-width: 30rem) {
  ul { grid-template-columns: repeat(3, 1fr) }
}

li {
  display: grid;
  align-content: start;
  justify-items: center;
  gap: 0.3rem;
  margin: 0;
  padding: 0.6rem 0.25rem 0.5rem;
  border: 1px solid var(--border);
  border-radius: var(--radius);
  background: var(--card);
  font-size: 0.75rem;
  line-height: 1.2;
  text-align: center;
  transition: background 0.3s;
}

svg { width: 4.6rem; height: auto; stroke-linecap: round; stroke-linejoin: round; transition: opacity 0.3s }

.ruled-out { border-style: dashed; background: none; color: var(--muted-foreground); text-decoration: line-through }
.ruled-out svg { opacity: 0.22; filter: grayscale(1) }
.identified { border-color: var(--foreground); box-shadow: 0 0 0 3px var(--marker); font-weight: 600 }

.solid { fill: var(--primary-text) }
.box { fill: var(--card); stroke: var(--input) }
.line, .mark, .on-solid { fill: none; stroke-width: 1.8 }
.line { stroke: var(--input) }
.mark { stroke: var(--primary-text) }
.on-solid { stroke: var(--card) }
