.outcome { display: inline-flex; align-items: center; gap: 0.4rem; white-space: normal; overflow-wrap: normal; vertical-align: top }
