.estate-bar {
  position: sticky;
  top: 0;
  z-index: 5;
  display: flex;
  align-items: center;
  gap: 1.25rem;
  margin: 0 calc(-1 * var(--gutter)) 0.25rem;
  padding: 0.6rem var(--gutter);
  background: var(--paper);
}

.size { display: flex; flex: none; align-items: center; gap: 0.6rem }
.size span { min-width: 4rem; font: 600 1.3rem var(--font-heading) }
.size input { width: 8.25rem; height: 2.6rem; font: 600 1.3rem var(--font-heading) }

.scale { flex: 1; min-width: 0 }

.scale input {
  display: block;
  width: 100%;
  height: 1.75rem;
  margin: 0;
  appearance: none;
  cursor: pointer;
  border-radius: 1rem;
  background:
    linear-gradient(var(--gold), var(--gold)) center / 2px 100% no-repeat,
    linear-gradient(to right, var(--primary-text) var(--filled), var(--rule) 0) center / 100% 0.5rem no-repeat;
}

.scale input::-webkit-slider-thumb {
  appearance: none;
  width: 1.5rem;
  height: 1.5rem;
  border: 4px solid var(--primary-text);
  border-radius: 50%;
  background: var(--sheet);
}

.scale input::-moz-range-thumb {
  box-sizing: border-box;
  width: 1.5rem;
  height: 1.5rem;
  border: 4px solid var(--primary-text);
  border-radius: 50%;
  background: var(--sheet);
}

.marks {
  display: grid;
  grid-template-columns: 1fr auto 1fr;
  color: var(--muted-foreground);
  font-size: 0.78rem;
}

.marks > :last-child { text-align: end }

.pour { flex: none; width: 6.25rem; height: 2.6rem }

@media (width < 40rem) {
  .estate-bar { flex-wrap: wrap; justify-content: space-between; gap: 0.25rem 1rem }
  .scale { flex-basis: 100%; order: 1 }
}
