.case-strip {
  display: flex;
  flex-wrap: wrap;
  align-items: center;
  justify-content: space-between;
  gap: 0.25rem 1rem;
  margin-top: 0.4rem;
  padding-top: 0.6rem;
  border-top: 1px solid var(--rule);
}

p { flex: 1 1 24rem; font: 1.05rem/1.35 var(--font-heading); overflow-wrap: anywhere }
.row { gap: 0.25rem }
