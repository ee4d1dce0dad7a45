.steps { padding-left: 1.4rem }
.steps li { margin: 0; padding-left: 0.2rem }
.steps li + li { margin-top: 0.2rem }
.steps li::marker { font-size: 0.85rem; color: var(--muted-foreground) }
.steps li:last-child { font-weight: 600 }

/* It's set apart by more than color, since it isn't a key to press in the specimen. */
.aside {
  margin: 0.3rem 0 0.4rem;
  padding: 0.15rem 0.6rem;
  border-left: 3px solid var(--warning);
  font-size: 0.9rem;
  font-style: italic;
}

.status-icon { display: inline-flex; flex: none; color: var(--muted-foreground) }
.is-same { color: var(--success) }
.is-different { color: var(--destructive) }
.is-accepted { color: var(--ring) }
.is-untested { color: var(--warning) }
