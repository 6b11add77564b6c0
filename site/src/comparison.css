.award { width: 100%; padding-bottom: 0.5rem; text-align: start; white-space: normal; overflow-wrap: normal }
.award > :global(.exact) { font: 600 clamp(1rem, 1.5vw, 1.15rem)/1.4 var(--font-heading); white-space: normal }

/* A line may break after an award's whole part, or else at its slash, but never inside a number. */
.award :global(.fraction), .award :global(sub) { display: inline-block; line-height: 1 }

.favored { margin-inline-start: 0.3rem; color: var(--primary-text); font-size: 0.78rem; font-weight: 600; white-space: nowrap }
.favored::before { content: "▲ " / ""; font-size: 0.8em }

/* The margin is for a notch at the very end. */
.bar { position: relative; height: 0.45rem; margin-right: 1px; border-radius: 1rem; background: var(--rule); print-color-adjust: exact }
.paid { height: 100%; border-radius: inherit; background: var(--who) }
.notch { position: absolute; inset-block: -3px; width: 2px; margin-left: -1px; background: var(--foreground) }

.sheet { padding-block: 0.25rem }

/* The columns keep their widths while the figures in them change. */
.sheet :global(table) { width: 100%; table-layout: fixed }

/* Up to this width, the data table draws each row as a card, whose cells are padded for their labels. */
@media (width > 48rem) {
  .sheet :global(th), .sheet :global(td) { white-space: normal }
  .sheet :global(:is(th, td):not(:first-child, :last-child)) { padding-inline: min(0.75rem, 1vw) }
  .sheet :global(th:nth-child(1)) { width: 17% }
  .sheet :global(th:nth-child(2)) { width: 6.5rem }
  .sheet :global(td:has(.award)) { vertical-align: bottom }
  .award { padding-top: 0.3rem }
}
