#casebook { display: flow-root }

.shelf {
  display: grid;
  grid-template-columns: repeat(auto-fill, minmax(min(21rem, 100%), 1fr));
  gap: 0.75rem;
  margin: 0;
  padding: 0;
  list-style: none;
}

.shelf > :global(li) { margin: 0 }
.shelf:empty { display: none }
