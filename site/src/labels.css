.exact {
  font-variant-numeric: lining-nums tabular-nums;
  white-space: nowrap;
}

.fraction { font-size: 0.9em }
.fraction sup, .fraction sub { position: relative; font-size: 0.8em; line-height: 0; vertical-align: baseline }
.fraction sup { top: -0.32em; bottom: auto }
.fraction sub { bottom: -0.08em }

.roughly { font: 400 0.78rem var(--font-sans); font-variant-numeric: tabular-nums; white-space: nowrap; opacity: 0.75 }

.seal {
  display: inline-grid;
  flex: none;
  align-self: center;
  place-items: center;
  width: 1.25rem;
  height: 1.25rem;
  border-radius: 50%;
  background: var(--who);
  color: var(--night);
  font: 700 0.7rem/1 var(--font-sans);
  print-color-adjust: exact;
}

.seal::before { content: attr(aria-label) }

.name {
  display: inline-flex;
  align-items: baseline;
  gap: 0.45em;
  min-width: 0;
  overflow-wrap: anywhere;
}
