.dock {
  display: grid;
  grid-template-columns: auto 1fr auto;
  gap: 0.75rem 1.5rem;
  align-items: center;
  min-height: 5.5rem;
}

.commentary { margin: 0; font-size: 1.05rem; line-height: 1.4; text-wrap: pretty; }

.practice-buttons { display: flex; gap: 0.375rem; }

.practice-buttons button {
  flex: 1 1 auto;
  min-width: 2.75rem;
  height: auto;
  min-height: 2.5rem;
  padding: 0 0.4rem;
  font-weight: 700;
  line-height: 1.1;
  white-space: normal;
  touch-action: manipulation;
}

@media (width < 900px) {
  .dock { grid-template-columns: minmax(0, 1fr); }

  /* The room is kept, so that the button stays under the thumb whatever is said. */
  .commentary { min-height: 4lh; }
}

@media (height < 640px) and (width >= 520px) and (orientation: landscape) {
  .dock { grid-template: auto 1fr auto / minmax(0, 1fr); gap: 0.4rem; align-self: stretch; }
  .commentary { min-height: 5lh; font-size: 0.8rem; line-height: 1.25; }
}
