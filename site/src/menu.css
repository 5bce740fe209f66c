.menu { display: grid; grid-template-columns: 1fr auto auto; gap: 0.75rem 1.25rem; align-items: center; min-height: 5.5rem; }
.alert { grid-column: 1 / -1; margin: 0; padding-block: 0.4rem; }
.carry-on { grid-column: 1 / -1; flex-wrap: wrap; gap: 0 0.75rem; min-height: 2.75rem; height: auto; border-radius: 1.375rem; }
.carry-on strong { font: 800 1.1rem var(--font-heading); }
.carry-on small { color: inherit; font-size: 0.9rem; }

.beaches { display: grid; grid-template-columns: repeat(3, 1fr); gap: 0.5rem; }

.beach {
  display: grid;
  grid-template-columns: 1fr;
  gap: 0.1rem;
  align-content: start;
  padding: 0.5rem 0.75rem;
  border: 2px solid var(--border);
  border-radius: 12px;
  background: var(--card);
  text-align: start;
  white-space: normal;
}

.beach[aria-pressed="true"] { border-color: var(--primary); background: color-mix(in srgb, var(--primary) 8%, var(--card)); }
.beach strong { display: flex; gap: 3px; align-items: center; font-size: 1rem; }
.beach .scoop:first-of-type { margin-inline-start: auto; }
.beach small { color: var(--muted-foreground); font-size: 0.8rem; line-height: 1.25; }

.record, .record > span { display: flex; align-items: center; }
.record { gap: 0.4rem; margin-top: 0.1rem; }

.options { display: flex; flex-wrap: wrap; gap: 0.35rem 0.75rem; align-items: end; justify-content: space-evenly; }
.day, .pace { display: grid; gap: 0.25rem; justify-items: center; }
.day strong { font-size: 0.9rem; }
.pace span { color: var(--muted-foreground); font-size: 0.8rem; }

@media (width < 1100px) {
  .menu { grid-template-columns: 1fr 1fr; }
  .beaches { grid-column: 1 / -1; }
}

@media (width < 640px) {
  .menu, .beaches { grid-template-columns: minmax(0, 1fr); }
}

/* A record goes beside its beach's name here, so that the whole menu fits an upright phone. */
@media (360px <= width < 520px) {
  .beach { grid-template-columns: auto 1fr; }
  .beach .record { grid-area: 1 / 2; justify-self: end; }
  .beach .blurb { grid-column: 1 / -1; }
  .beach .scoop:first-of-type { margin-inline-start: 0.25rem; }
}

@media (height < 640px) and (width >= 520px) and (orientation: landscape) {
  .menu, .beaches { grid-template-columns: minmax(0, 1fr); gap: 0.35rem; }
  .beach { padding: 0.2rem 0.5rem; }
  .options button { padding-inline: 0.4rem; font-size: 0.8rem; }
  .day { display: flex; gap: 0.5rem; align-items: center; }
}

@media (height < 520px) and (width >= 520px) {
  .beach .blurb, .pace span { display: none; }
}
