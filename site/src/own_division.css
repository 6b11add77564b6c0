.sheets { display: grid; grid-template-columns: repeat(2, minmax(0, 1fr)); gap: 0.75rem }

.gap {
  align-content: center;
  padding: 1.5rem 1rem;
  border: 1px dashed var(--rule);
  border-radius: 0.9rem;
  font: 1.2rem/1.5 var(--font-heading);
  text-align: center;
}

.gap :global(.exact) { font-weight: 700 }

@media (width < 56rem) {
  .sheets { grid-template-columns: minmax(0, 1fr) }
}
