.close-up { display: grid; grid-template-columns: repeat(2, minmax(0, 1fr)); gap: 1rem 0.75rem; padding: 0 }
.background { grid-column: 1 / -1; max-width: 60rem; font: 1.1rem/1.5 var(--font-heading) }

@media (width < 56rem) {
  .close-up { grid-template-columns: minmax(0, 1fr) }
}
