.scores { display: flex; gap: 0.5rem; margin: 0; padding: 0; list-style: none; }

.scores li {
  display: grid;
  flex: 1 1 auto;
  padding: 0.45rem 0.8rem 0.35rem;
  min-width: 5.5rem;
  border-top: 5px solid var(--seller);
  border-radius: 10px;
  background: color-mix(in srgb, var(--seller) 12%, var(--card));
  white-space: nowrap;
}

.name { font-size: 0.85rem; font-weight: 600; }
.total { font: 800 1.7rem/1.15 var(--font-heading); font-variant-numeric: tabular-nums; }

@media (width < 900px) {
  .scores { width: 100%; }
  .scores li { min-width: 0; padding-inline: 0.45rem; }
  .name { font-size: 0.75rem; }
}

@variant short-window {
  .scores { flex-wrap: wrap; gap: 0.25rem; }
  .scores li { flex-basis: 40%; min-width: 0; padding: 0.15rem 0.4rem; border-top-width: 3px; }
  .name { font-size: 0.7rem; }
  .total { font-size: 1.1rem; }
}
