.award { width: 10.5rem; max-width: 100%; padding-block: 0.3rem; text-align: start }
.award > :global(.exact) { font: 600 1.15rem/1.5 var(--font-heading) }

.favored { margin-inline-start: 0.3rem; color: var(--primary-text); font-size: 0.78rem; font-weight: 600 }
.favored::before { content: "▲ " / ""; font-size: 0.8em }

.bar { position: relative; height: 0.45rem; border-radius: 1rem; background: var(--rule); print-color-adjust: exact }
.paid { height: 100%; border-radius: inherit; background: var(--who) }
.notch { position: absolute; inset-block: -3px; width: 2px; margin-left: -1px; background: var(--foreground) }

.sheet { --background: var(--sheet); padding-block: 0.25rem }
