/* The decimal has a column of its own, so that nothing moves when it comes. */
.share { display: grid; grid-template-columns: minmax(0, 1fr) 17rem 5.25rem; align-items: center; gap: 0.15rem 0.6rem }
label { display: flex; flex-wrap: wrap; align-items: baseline; gap: 0 0.5rem; font-size: 0.95rem; font-weight: 400 }
label small { white-space: nowrap }
input { width: 100%; scroll-margin-top: 9rem; font: 600 1.05rem var(--font-heading); font-variant-numeric: lining-nums }
.decimal { line-height: 1 }

.fillers { display: flex; flex-wrap: wrap; align-items: center; gap: 0.35rem; padding-top: 0.75rem; border-top: 1px solid var(--rule) }
.fillers span { margin-inline-end: 0.25rem; font-size: 0.85rem }
.fillers .ghost { margin-inline-start: auto }

@media (width < 40rem), (56rem <= width < 76rem) {
  .share { grid-template-columns: minmax(0, 1fr) 5.5rem }
  input { grid-area: 2 / 1 / auto / -1 }
  .decimal { align-self: end; padding-bottom: 0.2rem; text-align: end }
}
