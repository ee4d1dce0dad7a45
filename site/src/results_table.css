.outcome { display: inline-flex; align-items: center; gap: 0.4rem; white-space: nowrap; vertical-align: top }
