.control { display: grid; grid-template-columns: minmax(0, 1fr); align-content: start; gap: 0.35rem }

.name { font-size: 0.85rem; font-weight: 600 }

.opener, .field {
  display: flex;
  align-items: center;
  justify-content: space-between;
  gap: 0.5rem;
  width: 100%;
  height: auto;
  min-height: 2.5rem;
  padding: 0.3rem 0.75rem;
  border: 1px solid var(--input);
  border-radius: 8px;
  background: var(--card);
  white-space: normal;
  text-align: start;
}

div.field { cursor: pointer }
.opener { border-color: var(--primary); background: var(--primary); color: var(--primary-foreground) }

.chips { display: flex; flex-wrap: wrap; gap: 0.25rem }
.chips:empty { display: none }
.chips .badge { max-width: 100%; white-space: normal }

.items {
  position: relative;
  max-height: 11.5rem;
  padding: 0.35rem;
  overflow-y: auto;
  border: 1px solid var(--input);
  border-radius: 8px;
  background: var(--popover);
  outline: none;
}

.items:not([tabindex="0"]) { box-shadow: 0 10px 24px -10px rgb(0 0 0 / 0.35) }

.item {
  display: flex;
  align-items: center;
  gap: 0.5rem;
  min-height: 2.1rem;
  margin: 0;
  padding: 0.2rem 0.55rem;
  border-radius: 5px;
  font-weight: 400;
  line-height: 1.25;
  cursor: pointer;
}

/* The look gives a checked item a tick of its own, and `Mark` has already drawn one. */
.item::after { display: none }

/* With forced colors, a chosen item's text can only be read on the system's own highlight. */
@media (forced-colors: none) {
  .item:hover { background: var(--secondary) }
}

.item.has-focus { background: var(--marker); color: var(--on-marker) }
.item input { outline: none }

.mark { display: flex; flex: none; width: 1rem }
