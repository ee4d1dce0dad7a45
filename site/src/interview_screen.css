h1 { font-size: clamp(2rem, 3.4vw, 2.7rem) }

/* The word that matters is drawn as if it had the focus. */
h1 em {
  padding: 0 0.18em;
  margin-right: 0.08em;
  border-radius: 0.12em;
  background: var(--marker);
  color: var(--on-marker);
  box-shadow: 0 0.09em var(--on-marker);
}

.interview { display: grid; gap: 1.5rem }
.questions { display: grid; gap: 1.5rem; counter-reset: question }

.nickname {
  display: flex;
  flex-wrap: wrap;
  align-items: baseline;
  gap: 0.5rem;
  font: 1.25rem var(--font-heading);
}

.nickname input { width: 11rem; font: italic 1.15rem var(--font-heading) }

.question { display: block; min-width: 0; margin: 0; padding: 0; border: 0; counter-increment: question }

legend {
  display: flex;
  align-items: center;
  gap: 0.6rem;
  margin-bottom: 0.65rem;
  padding: 0;
  font: 600 1.25rem/1.2 var(--font-heading);
}

legend::before {
  content: counter(question);
  flex: none;
  width: 1.6rem;
  border: 1px solid var(--input);
  border-radius: 50%;
  font: 600 0.85rem/calc(1.6rem - 2px) var(--font-sans);
  text-align: center;
}

.question:has(:checked) legend::before {
  border-color: var(--primary);
  background: var(--primary);
  color: var(--primary-foreground);
}

.choices { display: grid; grid-template-columns: repeat(auto-fit, minmax(10rem, 1fr)); gap: 0.5rem }

@media (max-width: 36rem) {
  .choices { grid-template-columns: 1fr }
}

.verdict {
  display: grid;
  justify-items: start;
  gap: 0.6rem;
  padding: 1.1rem 1.35rem;
  border: 2px solid var(--foreground);
  border-radius: 14px;
  background: var(--card);
  box-shadow: 5px 5px 0 var(--marker);
}

.verdict h2 { font-size: 1.8rem }

.example {
  display: grid;
  justify-items: center;
  gap: 0.75rem;
  padding: 2rem 1.25rem;
  border: 1px dashed var(--input);
  border-radius: 14px;
  text-align: center;
}
