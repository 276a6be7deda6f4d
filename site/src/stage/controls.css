.floating {
  position: absolute;
  display: flex;
  border: 1px solid var(--border);
  border-radius: 0.8rem;
  background: var(--card);
  box-shadow: 0 4px 18px #10203022;
}

.view-buttons { inset: auto 0.75rem 7rem auto; flex-direction: column; padding: 0.2rem }

.dock {
  inset: auto 0.75rem 0.9rem;
  align-items: center;
  gap: 0.8rem;
  max-width: 38rem;
  min-height: 3.3rem;
  margin-inline: auto;
  padding: 0.5rem 0.6rem 0.5rem 1rem;
}

.spread { display: flex; flex: 1; align-items: center; gap: 0.7rem; min-width: 0 }
.spread input { flex: 1; min-width: 0 }

.caption { display: grid; flex: 1; min-width: 0; line-height: 1.35; overflow-wrap: anywhere }
.walk-buttons { display: flex; align-self: end; gap: 0.15rem; margin-bottom: 0.6rem }

@container (max-width: 36rem) {
  .dock:has(.spread) { flex-wrap: wrap; gap: 0.25rem 0.5rem; padding-block: 0.35rem }
  .spread { flex-basis: 100% }
  .dock > button { flex: auto; padding-inline: 0.4rem }
  .dock > button :global(svg) { display: none }
}

@media (max-width: 30rem) {
  .dock { gap: 0.5rem; bottom: 0.5rem; padding-inline-start: 0.7rem; font-size: 0.85rem }
  .walk-buttons { gap: 0 }
  .view-buttons { inset: 3.6rem auto auto 0.75rem; flex-direction: row; padding: 0 }
}

@media print {
  .floating { display: none }
}
