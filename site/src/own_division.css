.sheets { display: grid; grid-template-columns: repeat(2, minmax(0, 1fr)); gap: 0.75rem }

.gap {
  align-content: center;
  padding: 1.5rem 1rem;
  border: 1px dashed var(--rule);
  border-radius: 0.9rem;
  font: 1.2rem/1.5 var(--font-heading);
  text-align: center;
}

.gap :global(.exact), .objection :global(.exact), .distance :global(.exact) { font-weight: 700 }

/* The findings go below the fields, or last on a phone, so that they move nothing as they change. */
.sheets:has(.objections) { grid-template-rows: auto 1fr }
.objections { display: grid; grid-row: span 2; grid-template-columns: minmax(0, 1fr) }
.objection, .distance { font: 1.1rem/1.5 var(--font-heading) }

/* Nothing that changes is above the button, which so stays put from one press to the next. */
.hearing { display: grid; grid-template-columns: minmax(0, 1fr) auto; align-items: start; gap: 0.25rem 1rem; padding: 0.7rem 0.8rem; border-radius: 0.5rem; background: var(--paper) }
.objection { padding-top: 0.25rem }
.settlement { grid-column: 1 / -1; color: var(--muted-foreground); font-size: 0.9rem }

/* A name in a sentence runs on as text, so that it keeps the comma or the period after it. */
p :global(.name) { display: inline }
p :global(.seal) { margin-inline-end: 0.35em; vertical-align: 0.1em }

.findings { gap: 0.5rem; font-size: 0.95rem }
.distance { margin-top: auto; padding: 0.6rem 0.8rem; border-radius: 0.5rem; background: var(--paper) }
.distance.none { background: var(--success-soft) }

@media (width < 56rem) {
  .sheets { grid-template-columns: minmax(0, 1fr) }
}

@media (width < 40rem) {
  .hearing { grid-template-columns: minmax(0, 1fr) }
  .hearing button { order: -1 }
}
