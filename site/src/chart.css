figure {
  --crowd: light-dark(#e9d5a8, #5a5040);
  --average: light-dark(#8fd6de, #2f7482);
  --least: light-dark(#17657a, #b5ecf2);
  margin: 0;
  padding: 0.75rem;
  border: 1px solid var(--border);
  border-radius: var(--radius);
  background: var(--card);
}

h3 { margin: 0 0 0.5rem; font-size: 1rem; }
svg { display: block; width: 100%; }
text { fill: var(--muted-foreground); font-size: 13.5px; }
.grid { stroke: var(--border); }
.tick { text-anchor: middle; }
.hour { text-anchor: end; }

.sold rect { fill: var(--seller); stroke: var(--card); }
.sold text { fill: white; font-weight: 700; text-anchor: middle; }

.heads { stroke: var(--crowd); stroke-width: 6.2; }
.trail { fill: none; stroke: var(--seller); stroke-width: 2; opacity: 0.7; }
.trail.seller-you { stroke-width: 3.5; }
.parked { fill: var(--seller); stroke: var(--card); stroke-width: 1.5; }
.best { fill: none; stroke: var(--seller); stroke-width: 1.8; stroke-dasharray: 3.5 2.5; }

.longest { fill: none; stroke: var(--muted-foreground); }
.average { fill: var(--average); }
.least { fill: var(--least); }
.walk text { fill: var(--foreground); font-weight: 700; }

figcaption { display: flex; flex-wrap: wrap; gap: 0.2rem 0.8rem; margin-top: 0.4rem; font-size: 0.85rem; }
figcaption span { display: flex; gap: 0.35em; align-items: center; }
[class^="key-"] { width: 0.9em; height: 0.9em; }
.key-crowd { background: var(--crowd); }
.key-best { border: 2px dashed var(--seller); border-radius: 50%; }
.key-average { background: var(--average); }
.key-least { height: 0.45em; background: var(--least); }

.key-longest {
  border-right: 1px solid currentcolor;
  background: linear-gradient(currentcolor, currentcolor) center / 100% 1px no-repeat;
}
