.claimed { display: flex; flex-wrap: wrap; gap: 0.25rem 0.9rem; margin: 0; padding: 0; list-style: none; font-size: 0.85rem }
.claimed li { margin: 0 }

dl {
  display: grid;
  grid-template-columns: auto minmax(3rem, 1fr) fit-content(45%);
  align-items: center;
  gap: 0.4rem 0.7rem;
  margin: auto 0 0;
  padding-top: 0.75rem;
  border-top: 1px solid var(--rule);
  font-size: 0.85rem;
}

dt { color: inherit; font-size: inherit; font-weight: 600 }
dd { margin: 0 }

.slices { display: flex; height: 0.9rem; overflow: hidden; border-radius: 0.25rem; background: var(--rule); print-color-adjust: exact }
.slices span { background: var(--who) }
.slices span + span { box-shadow: inset 1px 0 var(--sheet) }

.favors { display: flex; flex-wrap: wrap; align-items: center; gap: 0.2rem; min-height: 1.25rem; color: var(--muted-foreground) }
.favors span { display: flex }

footer { display: flex; align-items: end; gap: 0.5rem }
footer p { flex: 1; align-self: center; font: italic 0.95rem/1.3 var(--font-heading) }
