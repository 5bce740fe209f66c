.sun { fill: #ffe066; }
.glow { fill: #fff6c2; opacity: 0.5; }
.clouds { fill: white; opacity: 0.85; }
.gulls { fill: none; stroke: white; stroke-width: 2.2; stroke-linecap: round; translate: 450px 0; }
.far-hills { fill: #a9d8c4; }
.dunes { fill: #c9dfa6; }

.wall { fill: #fff3e2; }
.roof { fill: #d9644a; }
.sign { fill: white; font-size: 14px; font-weight: 700; letter-spacing: 3px; text-anchor: middle; }
.window { fill: #8cc3d6; }
.balcony { fill: #f0d3b4; }
.trunk { fill: none; stroke: #8a6240; stroke-width: 6; }
.needles { fill: #4a8b5c; }
.needles.lit { fill: #6aab6c; }
.rock { fill: #cdb9a3; }
.cracks { fill: none; stroke: #b39c84; stroke-width: 3; stroke-linecap: round; }
.tower { fill: white; }
.lamp { fill: #ffd23f; }

.sand { fill: #fbe8bb; }
.grains { stroke: #e6c98d; stroke-width: 2.5; stroke-linecap: round; }
.wet-sand { fill: none; stroke: #efd6a0; stroke-width: 34; stroke-linejoin: round; }
.sea { fill: #7ddbd8; stroke: white; stroke-width: 7; stroke-linejoin: round; }
.deeper { fill: #1597c4; opacity: 0.38; }
.ripples { fill: none; stroke: white; stroke-width: 2; stroke-linecap: round; opacity: 0.45; }
.shadows { fill: #3d3a78; stroke: #3d3a78; stroke-width: 8; stroke-linejoin: round; opacity: 0.2; }

@media (prefers-reduced-motion: no-preference) {
  .gulls { animation: glide 50s -20s linear infinite; }
  .surf { animation: lap 2.6s ease-in-out infinite alternate; }
}

@keyframes glide {
  from { translate: -60px 14px; }
  to { translate: 1220px -14px; }
}

@keyframes lap {
  from { translate: 0 -3px; }
  to { translate: 0 5px; }
}
