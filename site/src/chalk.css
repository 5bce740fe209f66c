.reach { fill: var(--seller); stroke: var(--seller); }
.reach line { stroke-width: 4; stroke-dasharray: 1 7; stroke-linecap: round; }
.reach circle { stroke: white; stroke-width: 1.5; }

text { font-size: 20px; font-weight: 700; text-anchor: middle; }

.bubble, .tile > *, .taken > * { scale: var(--zoom); }

.bubble path, .bubble line { fill: white; stroke: var(--seller); stroke-width: 2.5; }
.bubble text { fill: color-mix(in srgb, var(--seller) 80%, black); }
.bubble.seller-you path { fill: var(--seller); stroke: white; }
.bubble.seller-you text { fill: white; }

.slate { fill: #fffaf2; }
.level { fill: color-mix(in srgb, var(--seller) 28%, white); }
.tile text { fill: #3b2c35; font-weight: 500; }
.best .level { fill: var(--seller); stroke: white; stroke-width: 2.5; }
.ring { fill: #1f1620; stroke: #1f1620; stroke-width: 4.5; stroke-linejoin: round; }
.ring rect { fill: none; }
.taken rect { fill: var(--seller); }
.best text, .taken text { fill: white; font-weight: 800; }

@media (prefers-reduced-motion: no-preference) {
  .gliding { transition: translate 0.55s ease-out; }
  .tiles, .taken { animation: chalk-in 0.25s backwards; }
}

@keyframes chalk-in {
  from { opacity: 0; }
}

@media (width < 640px) {
  text { font-size: 28px; translate: 0 calc(3px * var(--zoom)); }
  .reach line { stroke-width: calc(6px * var(--zoom)); stroke-dasharray: none; }
}
