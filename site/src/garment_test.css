.pairs { display: flex; flex-wrap: wrap; align-items: center; gap: 0.35rem }
.pair { gap: 0.15rem; padding-inline: 0.45rem; border: 1px solid var(--rule); background: none }
.pair[aria-pressed="true"] { background: var(--selected); border-color: var(--primary-text); box-shadow: 0 0 0 1px var(--primary-text) }
.pair > span:last-child { display: inline-flex }
.tally { margin-inline-start: auto; color: var(--muted-foreground); font-size: 0.85rem }

.garment { margin: 0; padding-inline: 1.25rem }
figcaption { margin-top: 0.4rem; color: var(--muted-foreground); font-size: 0.78rem; text-align: center }

.pins { position: relative; height: 1.75rem }
.pin { position: absolute; translate: -50%; font-size: 0.75rem; font-weight: 600; line-height: 1.1; text-align: center }
.pin::after { content: "▼" / ""; display: block }

.cloth { position: relative; display: flex; height: 4.5rem; print-color-adjust: exact }
.cloth div { background-color: var(--who) }
.cloth .contested { background-image: repeating-linear-gradient(#fffdf7b0 0 6px, transparent 0 12px) }
.cloth .cut { box-shadow: -1px 0 var(--night), inset 1px 0 var(--night) }

/* The fringes at each end. */
.cloth::before, .cloth::after {
  content: "";
  position: absolute;
  inset-block: 0;
  width: 0.9rem;
  background: repeating-linear-gradient(transparent 0 2px, var(--gold) 0 4px, transparent 0 6px);
}

.cloth::before { right: 100% }
.cloth::after { left: 100% }

.steps { display: grid; gap: 0.25rem; margin: 0; padding-inline-start: 1.4rem; font-size: 0.95rem }
.steps :global(.exact), .verdict :global(.exact) { font-weight: 700 }

.verdict { margin-top: auto; padding: 0.6rem 0.8rem; border-radius: 0.5rem; background: var(--success-soft); font-size: 0.95rem }
.verdict.fails { background: var(--destructive-soft) }
.no-garment { margin-block: auto; padding: 3rem 1rem; color: var(--muted-foreground); text-align: center }
