.towel {
  fill: color-mix(in srgb, var(--seller) 42%, white);
  stroke: var(--seller);
  stroke-width: 1.2;
  transition: translate 1.2s ease-in-out, fill 0.12s, stroke 0.12s;
}

/* The player's towels are the dark ones, which shows even to someone who can't tell the hues apart. */
.towel.seller-you { fill: var(--seller); }

/* A tint of orange would be lost against the sand. */
.towel.seller-zippy { fill: #ffb81f; }

.person { transition: translate 1.2s ease-in-out; }
.towel, .person { scale: var(--crowd-zoom); animation: arrive 1s backwards; }

.skin-0 { --skin: #f8d5b8; }
.skin-1 { --skin: #9c6239; }
.skin-2 { --skin: #e9b98a; }
.skin-3 { --skin: #6b4226; }
.skin-4 { --skin: #cd9160; }

.limbs { fill: none; stroke: var(--skin); stroke-width: 2.8; stroke-linecap: round; }
.head { fill: var(--skin); }
.swimsuit { fill: white; }
.hat { fill: #ffe9a0; stroke: #ffe9a0; stroke-width: 1.6; stroke-linejoin: round; }
.sunglasses { stroke: #25203a; stroke-width: 2.4; stroke-linecap: round; }
.swim-ring { fill: none; stroke: #ffdf3d; stroke-width: 4; stroke-linecap: round; }

.cone path { fill: #b9772c; }
.cone circle { fill: #fffaf2; stroke: #b9772c; stroke-width: 0.7; }

@keyframes arrive {
  from { opacity: 0; }
}

@media (prefers-reduced-motion: reduce) {
  .towel, .person { transition: none; }
}
