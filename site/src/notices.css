/* With no notice it takes no room, but can still hold the focus. */
.notices:not(:has(*)) { position: absolute }

.alert { flex-wrap: wrap; align-items: center }

.caveat { display: grid; grid-template-columns: auto 1fr; gap: 0.5rem; color: var(--warning) }
.caveat :global(svg) { margin-top: 0.2rem }

.sample-notice { margin-top: 0.4rem; font-size: 0.9rem }
