.claims { display: flex; align-items: start; gap: 0.6rem }
h2 { flex: none; width: 4rem; margin: 0; font-size: 1.3rem; line-height: 2.5rem }

.claimants { display: flex; flex: 1; flex-wrap: wrap; align-items: center; gap: 0.5rem; outline: none }

.claimant {
  display: flex;
  align-items: center;
  gap: 0.25rem;
  padding: 0.2rem 0.3rem 0.2rem 0.6rem;
  border: 1px solid var(--rule);
  border-radius: 0.6rem;
  background: var(--sheet);
}

.claimant-name { width: 7.5rem; min-width: 0; padding-inline: 0.35rem; border-color: transparent; background: none; box-shadow: none; text-overflow: ellipsis }
.claimant-name:hover { border-color: var(--input) }
.claimant-amount { flex: none; width: 6.25rem; padding-inline: 0.5rem; font: 600 1.05rem var(--font-heading) }
.claimant-amount:invalid { border-color: var(--destructive) }

@media (width < 40rem) {
  .claims { flex-direction: column; align-items: stretch; gap: 0 }
  .claimants { gap: 0.3rem }
  .claimant { width: 100% }
  .claimant-name { flex: 1 }
}
