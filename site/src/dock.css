/* Each kind of window has one block below. It gives a real game's dock, then what a practice changes,
   and then what "Finish as before" does, which finds its room in the gaps and adds no height. */
.dock {
  display: grid;
  grid-template-columns: auto 1fr auto;
  gap: 0.75rem 1.5rem;
  align-items: center;
  min-height: 5.5rem;
}

.commentary { margin: 0; font-size: 1.05rem; line-height: 1.4; text-wrap: pretty; }

.practice-buttons { display: flex; gap: 0.375rem; }

.practice-buttons button {
  flex: 1 1 auto;
  min-width: 2.75rem;
  height: auto;
  min-height: 2.5rem;
  padding: 0 0.4rem;
  font-weight: 700;
  line-height: 1.1;
  white-space: normal;
  touch-action: manipulation;
}

/* In a wide window the dock is one row, and practice's buttons go above the big one. */
@media (width >= 900px) {
  .dock:has(.practice-buttons) { grid-template-rows: auto 1fr; row-gap: 0.375rem; }
  .dock:has(.practice-buttons) > :global(:is(.scores, .commentary)) { grid-row: span 2; }
  .practice-buttons + button.big { align-self: start; min-height: 3.25rem; }

  .dock:has(.finish) { grid-template-columns: auto 1fr clamp(14.5rem, 100% - 44rem, 21rem); column-gap: 0.75rem; }
}

/* In a narrow one it's stacked, and they go beside the big one. */
@media (width < 900px) {
  .dock { grid-template-columns: minmax(0, 1fr); }

  /* The room is kept, so that the button stays under the thumb whatever is said. */
  .commentary { min-height: 4lh; }

  .dock:has(.practice-buttons) { grid-template-columns: minmax(10rem, 1fr) minmax(0, 1fr); column-gap: 0.375rem; }
  .dock:has(.practice-buttons) > :global(:is(.scores, .commentary)) { grid-column: span 2; }
  .practice-buttons { align-self: stretch; }
  .practice-buttons + button.big { min-width: 0; padding-inline: 0; font-size: clamp(1rem, 5vw, 1.3rem); }
}

/* An upright phone is a narrow window in which "Finish as before" takes a row of its own. */
@media (width < 640px) and (orientation: portrait) {
  .dock:has(.finish) { row-gap: 0.375rem; }
  .dock:has(.finish) .commentary { line-height: 1.25; }
  .practice-buttons:has(.finish) { display: grid; grid-template-columns: auto auto auto; }
  .finish { grid-column: 1 / -1; }
  .practice-buttons:has(.finish) + button.big { height: 100%; }
}

/* In a short window, whether wide or narrow, the dock is a column beside the beach. Practice's
   buttons don't fit there, so its parts join the page's grid, where those go under the beach. */
@variant short-window {
  .dock { grid-template: auto 1fr auto / minmax(0, 1fr); gap: 0.4rem; align-self: stretch; }
  .commentary { min-height: 5lh; font-size: 0.8rem; line-height: 1.25; }

  .dock:has(.practice-buttons) { display: contents; }
  .dock:has(.practice-buttons) > :global(:is(.scores, .commentary)) { grid-area: auto; }
  .practice-buttons { align-self: stretch; }
}
