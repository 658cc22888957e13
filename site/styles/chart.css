.patterns { position: absolute; width: 0; height: 0; }

.chart-panel { position: relative; overflow: hidden; }
.chart { display: block; width: 100%; user-select: none; }

/* A chart's words have a dark rim, so that they can be read on any water. */
.chart text {
  fill: var(--ink);
  stroke: #07111ccc;
  stroke-width: 4;
  stroke-linejoin: round;
  paint-order: stroke;
  font-size: 17px;
  text-anchor: middle;
}

.water { fill: #0a2238; }
.band { fill: var(--shade); fill-rule: evenodd; stroke: #ffffff14; }
.waves-2 { --shade: #0d2c47; }
.waves-3 { --shade: #133d5f; }
.waves-4 { --shade: #1b4f78; }
.waves-5 { --shade: #276390; }
.waves-6 { --shade: #3a7aa6; }
.waves-7 { --shade: #5894bb; }
.waves-8 { --shade: #81b1cf; }
.waves-9 { --shade: #b4d2e4; }

.closed { fill: url(#hatch); }
.hatch-ground { fill: #d8321f4d; }
.hatch-line { fill: #ff5340cc; }
.margin-closed { fill: url(#dots); }
.dots-ground { fill: #ffd23f2e; }
.dot { fill: #ffd23f; stroke: #07111c80; }
.cells { fill: url(#cells); }
.cell-edge { fill: none; stroke: #ffffff12; }
.wind { fill: none; stroke: #ffffff70; stroke-width: 1.4; stroke-linecap: round; }

.shallows { fill: #4aa3a826; fill-rule: evenodd; }
.coast { fill: #4c4c3b; fill-rule: evenodd; stroke: #b3a97e; stroke-width: 1.5; }
.hills { fill: #5d5b43; fill-rule: evenodd; }

.storm-track { fill: none; stroke: #ffffff66; stroke-width: 2; stroke-dasharray: 1 9; stroke-linecap: round; }
.storm g { fill: none; stroke: #fff; stroke-width: 3.5; stroke-linecap: round; }
.chart .storm text { font: italic 20px var(--font-heading); }

.harbor line { stroke: var(--ink); stroke-width: 1.5; stroke-dasharray: 3 4; }
.harbor rect { fill: var(--ink); }
.harbor circle { fill: var(--night); stroke: var(--ink); stroke-width: 2.5; }
.chart .harbor text { font: 20px var(--font-heading); }

.legend {
  display: flex;
  flex-wrap: wrap;
  gap: 4px 20px;
  padding: 8px 14px 0;
  color: var(--faint);
  font-size: 0.8rem;
}

.legend > span { display: flex; align-items: center; }
.scale > span { width: 20px; background: var(--shade); color: #fff; text-align: center; }
.scale > :first-child { margin-left: 6px; }
.scale > :last-child { margin-right: 6px; }
.scale > :nth-child(n + 6) { color: var(--night); }

.closed-key, .margin-key { flex: none; width: 16px; height: 16px; margin-right: 6px; }
.closed-key { background: repeating-linear-gradient(135deg, #ff5340 0 2px, #6b3a48 2px 6px); }
.margin-key { background: radial-gradient(#ffd23f 1.5px, #4a6a6e 2px) 0 0 / 8px 8px; }
