/* The heading takes the focus only so that it's read out, and can't be reached by Tab. */
h2 { margin-top: 0.3rem; outline: none; scroll-margin-top: 8rem }

p.eyebrow { display: flex; justify-content: space-between; align-items: center }
p.eyebrow :global(.badge) { letter-spacing: 0; text-transform: none }

.should {
  display: grid;
  grid-template-columns: minmax(0, 1fr) auto;
  align-items: center;
  gap: 0.75rem;
  padding: 0.7rem 0.9rem;
  border-left: 4px solid var(--marker);
  border-radius: 0 var(--radius) var(--radius) 0;
  background: color-mix(in srgb, var(--marker) 14%, var(--card));
}

.same { min-height: 2.75rem }

fieldset {
  display: grid;
  grid-template-columns: repeat(auto-fill, minmax(14rem, 1fr));
  gap: 0.4rem;
  margin: 0;
  padding: 0;
  border: 0;
}

legend { margin-bottom: 0.4rem; padding: 0; font-size: 0.95rem; font-weight: 600 }

.tile { align-content: center; padding: 0.5rem 0.7rem; font-size: 0.9rem }
.tile:has(:checked) { border-color: var(--destructive); background: var(--destructive-soft) }

form { display: grid; gap: 0.7rem; margin: 0 }
.workaround-fields, .acceptable-field { display: grid; gap: 0.4rem }
.warning:empty { position: absolute }
