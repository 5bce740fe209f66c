.planks { fill: #dcb283; }
.plank-gap { fill: #c79a69; }
.curb { fill: #80593a; }
.bay { fill: white; fill-opacity: 0.14; stroke: white; stroke-opacity: 0.55; stroke-width: 1.5; }
.place-number { fill: #fdf0dc; font-size: 13px; font-weight: 600; text-anchor: middle; }

.target { fill: var(--seller); stroke: white; stroke-width: 2.5; stroke-linejoin: round; }
.target rect { fill-opacity: 0.55; }

@media (prefers-reduced-motion: no-preference) {
  .gliding, .gliding .wheel { transition: translate 0.55s ease-out, rotate 0.55s ease-out; }
}

/* A cart grows by less than the rest, or it would hide its neighbor. */
.cart, .outline { scale: min(var(--zoom), 1.5); }
.cart-shadow { fill: #4b3320; opacity: 0.25; }
.pole { fill: none; stroke: #5a4636; stroke-width: 2.5; stroke-linecap: round; }
.canopy, .chest { fill: var(--seller); }
.canopy { stroke: var(--seller); stroke-width: 2.5; stroke-linejoin: round; }
.stripe { fill: #fffaf2; }
.wafer { fill: #b9772c; }
.initial { fill: white; font-size: 15px; font-weight: 800; text-anchor: middle; }
.wheel { fill: #fffaf2; stroke: #453a4d; stroke-width: 2; }
.wheel path { stroke-width: 1; }

.outline path, .outline rect { fill: white; fill-opacity: 0.6; stroke: var(--seller); stroke-width: 3; stroke-dasharray: 6 3; }
.outline .initial { fill: var(--seller); }
.shaft { fill: none; stroke: var(--seller); stroke-width: calc(5px * var(--zoom)); stroke-linejoin: round; }
.arrowhead { fill: var(--seller); }

/* The picture is small on a phone, so it has half as many numbers, at a larger size. */
@media (width < 640px) {
  .place-number { font-size: calc(21px * var(--zoom)); }
  .initial { font-size: 22px; translate: 0 2px; }
  .place-number.minor { display: none; }
}
