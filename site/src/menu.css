.menu { display: grid; grid-template-columns: 1fr auto auto; gap: 0.75rem 1.25rem; align-items: center; min-height: 5.5rem; }

/* A link's warning and "Carry on" stay in view when a small window scrolls down to "Start the day". */
.pinned {
  position: sticky;
  top: 0.25rem;
  z-index: 1;
  display: flex;
  flex-wrap: wrap;
  grid-column: 1 / -1;
  gap: 0.35rem 0.75rem;
  background: var(--page);
  box-shadow: 0 0 0 0.25rem var(--page);
}

.pinned > * { flex: 1 1 20rem; }
.alert { align-items: center; margin: 0; padding-block: 0.4rem; border: 1px solid #d99100; }
.carry-on { flex-wrap: wrap; gap: 0 0.75rem; min-height: 2.75rem; height: auto; border-radius: 1.375rem; }
.carry-on strong { font: 800 1.1rem var(--font-heading); }
.carry-on small { color: inherit; font-size: 0.9rem; }

.beaches { display: grid; grid-template-columns: repeat(3, 1fr); gap: 0.5rem; }

.beach {
  display: grid;
  grid-template-columns: 1fr;
  gap: 0.1rem;
  align-content: start;
  padding: 0.5rem 0.75rem;
  border: 2px solid var(--border);
  border-radius: 12px;
  background: var(--card);
  text-align: start;
  white-space: normal;
}

.beach[aria-pressed="true"] { border-color: var(--primary); background: color-mix(in srgb, var(--primary) 8%, var(--card)); }
.beach strong { display: flex; gap: 3px; align-items: center; font-size: 1rem; }
.beach .scoop:first-of-type { margin-inline-start: auto; }
.beach small { color: var(--muted-foreground); font-size: 0.8rem; line-height: 1.25; }

.record, .record > span { display: flex; align-items: center; }
.record { gap: 0.4rem; margin-top: 0.1rem; }

.options { display: flex; flex-wrap: wrap; gap: 0.35rem 0.75rem; align-items: end; justify-content: space-evenly; }
.day, .pace { display: grid; gap: 0.25rem; justify-items: center; }
.day strong { font-size: 0.9rem; }
.pace span { color: var(--muted-foreground); font-size: 0.8rem; }

.starts { display: flex; gap: 0.4rem 0.5rem; }
.starts .big { flex: 1 1 auto; min-width: 0; }
.start-practice { height: auto; min-height: 2.25rem; border-radius: 2rem; font: 800 1rem var(--font-heading); }

/* In one row with the beaches, the rest is stacked in twos, so as not to squeeze them. */
@media (width >= 1100px) {
  .starts { flex-direction: column; min-width: 13rem; }
  .starts .big { min-height: 3.1rem; }
  .options { display: grid; }
  .day { display: flex; gap: 0.5rem; align-items: center; justify-content: space-between; }
}

@media (width < 1100px) {
  .menu { grid-template-columns: 1fr 1fr; }
  .beaches { grid-column: 1 / -1; }
}

@media (width < 640px) {
  .menu, .beaches { display: flex; flex-direction: column; align-items: stretch; }
}

/* A record goes beside its beach's name here, so that the whole menu fits an upright phone. */
@media (360px <= width < 520px) {
  .beach { grid-template-columns: auto 1fr; }
  .beach .record { grid-area: 1 / 2; justify-self: end; }
  .beach .blurb { grid-column: 1 / -1; }
  .beach .scoop:first-of-type { margin-inline-start: 0.25rem; }
}

@variant short-window {
  .menu, .beaches { display: flex; flex-direction: column; align-items: stretch; gap: 0.35rem; }
  .alert, .carry-on { padding: 0.2rem 0.5rem; line-height: 1.25; }
  .alert, .carry-on small { font-size: 0.8rem; }
  .beach { padding: 0.2rem 0.5rem; }
  .starts { flex-direction: row; gap: 0.35rem; min-width: 0; }
  .starts .big { padding-inline: 0.4rem; font-size: 1rem; line-height: 1.1; white-space: normal; }
  .start-practice { padding-inline: 0.5rem; font-size: 0.85rem; }
  .options button { padding-inline: 0.4rem; font-size: 0.8rem; }
  .day { display: flex; gap: 0.5rem; align-items: center; }
}

@media (height < 520px) and (width >= 520px) {
  .beach .blurb, .pace span { display: none; }
}
