@import "stet/look";

/* Plain CSS can't name a query. Stet's Tailwind can, and with its theme emptied, it adds no styles. */
@import "tailwindcss/theme";
@theme { --*: initial; }

/* A short, wide window, such as a phone on its side. Any sheet can say `@variant short-window`. */
@custom-variant short-window (@media (height < 640px) and (width >= 520px) and (orientation: landscape));

@palette { color: #d92b6c; gray: warm }

:root {
  --radius: 14px;
  --page: light-dark(#fff8ec, var(--background));
  --font-heading: ui-rounded, "Arial Rounded MT Bold", "Trebuchet MS", system-ui, sans-serif;
}

html, body { background: var(--page); }

/* The page is as wide as it can be with the beach and the brake both in the window. */
main {
  --widest-page: max(56rem, (100dvh - 14rem) * 2.1 + 2rem);
  display: grid;
  grid-template-columns: minmax(0, 1fr);
  gap: 0.75rem;
  width: min(100%, var(--widest-page));
  margin: auto;
  padding: 0.75rem 1rem 1rem;
}

/* The picture takes its shape from the stage, so it can't be what gives the stage its size. */
.stage { position: relative; aspect-ratio: 1200 / 580; overflow: hidden; border-radius: var(--radius); user-select: none; }
.stage svg { position: absolute; width: 100%; height: 100%; }

.stage .can-brake { cursor: pointer; touch-action: none; }
.stage .can-try { cursor: pointer; touch-action: manipulation; }

main > header { display: flex; flex-wrap: wrap; gap: 0.25rem 1.5rem; align-items: center; }
h1 { margin: 0 auto 0 0; color: var(--primary-text); font-size: clamp(0.9rem, 4.6vw, 1.6rem); font-weight: 800; }
.practice-heading { padding: 0 0.7em; border-radius: 1em; background: var(--primary-text); color: var(--page); line-height: 1.25; }

.pitch { margin: 0; font-size: 1rem; }
.tools { display: flex; }
.tools svg { width: 1.25rem; height: 1.25rem; }
.scoop { display: inline-block; flex: none; width: 0.7em; height: 0.7em; border-radius: 50%; background: var(--seller); }
.star { display: flex; color: var(--muted-foreground); }
.star svg { width: 1.1em; height: 1.1em; stroke-width: 1.5; }
.star.earned svg { fill: #ffc531; stroke: #b97800; }

.conditions { display: flex; gap: 0.75rem; align-items: center; margin: 0; font-size: 1rem; }
.conditions strong { min-width: 3.2em; font: 800 1.2rem var(--font-heading); }
.pips { display: flex; gap: 4px; }
.pips i { width: 9px; height: 9px; border-radius: 50%; background: var(--border); }
.pips .reached { background: #f5a524; }

button.big {
  min-width: 13rem;
  min-height: 4rem;
  border-radius: 2rem;
  font: 800 1.3rem var(--font-heading);
  touch-action: manipulation;
}

/* Stet says that a save failed at the foot of the window, which is where the big button is. */
#notices { top: 0.25rem; bottom: auto; }

/* Whatever belongs to a seller takes its color from --seller. */
.seller-you { --seller: #e02f73; }
.seller-nonna { --seller: #0f8f78; }
.seller-captain { --seller: #5b58dc; }
.seller-zippy { --seller: #d97400; }

@media (width < 1200px) {
  .pitch { order: 1; width: 100%; }
}

/* The beach gives up just the height that the menu's pinned row needs to keep its buttons in sight. */
@media (width >= 900px) and (height >= 640px) {
  main:has(.pinned) {
    grid-template-rows: auto minmax(0, calc((min(100vw, var(--widest-page)) - 2rem) * 580 / 1200)) max-content;
    align-content: start;
    height: 100dvh;
  }

  main:has(.pinned) .stage { justify-self: center; height: 100%; }
}

/* The words keep their room, so that the clock doesn't shift as the weather changes. */
@media (width >= 900px) {
  .weather { min-width: 11.5em; }
}

@media (width < 900px) {
  main > header { column-gap: 0; }
  .conditions { order: 1; width: 100%; }

  /* The controls are stacked here, and with the header they take 22.5rem of the window's height. */
  main:has(.dock) { --widest-beach: max(18rem, (100dvh - 22.5rem) * 2.07); }
  .stage { justify-self: center; width: min(100% + 2 * var(--bleed, 0px), var(--widest-beach, 100vw)); }
}

/* An upright phone gives the beach its whole width. */
@media (width < 640px) {
  .conditions { gap: 0.5rem; font-size: 0.85rem; white-space: nowrap; }
  main { --bleed: 1rem; }
  .stage { border-radius: 0; }
}

/* It gets the height that the controls leave, too, which puts the big button at the bottom. */
@media (width < 640px) and (orientation: portrait) {
  main:has(.stage) { display: flex; flex-direction: column; min-height: 100dvh; }
  .stage { flex: 1 0 auto; align-self: center; }
}

/* In a short window the controls go beside the beach. */
@variant short-window {
  main { padding: 0.25rem 0.75rem; gap: 0.25rem 0.75rem; }
  main:has(.stage) { width: 100%; grid-template-columns: minmax(0, calc((100dvh - 3.5rem) * 2.07)) minmax(11rem, 1fr); align-items: start; }
  main > header { grid-column: 1 / -1; flex-wrap: nowrap; column-gap: 0.75rem; }
  .stage { width: auto; justify-self: stretch; }
  h1 { font-size: clamp(0.9rem, 2.5vw, 1.6rem); white-space: nowrap; }
  .conditions, .pitch { order: 0; width: auto; font-size: 0.85rem; line-height: 1.15; white-space: normal; }
  .conditions strong { white-space: nowrap; }
  button.big { min-width: 0; min-height: 3.25rem; font-size: 1.1rem; }

  /* A practice has one more row, for its buttons under the beach. */
  main:has(.practice-buttons) { grid-template: auto auto 1fr auto / minmax(0, calc((100dvh - 7rem) * 2.07)) minmax(11rem, 1fr); }
  main:has(.practice-buttons) .stage { grid-row: span 2; }
}

/* The narrowest short windows have room for the clock or its pips, and not both. */
@media (orientation: landscape) and (width < 640px) {
  .pips { display: none; }
}
