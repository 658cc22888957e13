.plot-button { position: absolute; top: 10px; left: 10px; border: 1px solid #3b5873; background: #0d1b2ae6; }
.plot-chart { cursor: crosshair; outline-offset: -2px; }
.land-squares { fill: #b3a97e26; }

.plot { color: var(--brass); }
.plot circle { fill: #fff; stroke: var(--night); stroke-width: 3; }
.preview { fill: none; stroke: #fff; stroke-width: 3; stroke-linejoin: round; }
.preview polyline { stroke-dasharray: 8 6; }
.preview.refused { stroke: var(--danger-ink); }

.plotting { gap: 14px; }
.plotting .row button { flex: 1; }
.plotting .choice { flex: none; min-height: 0; }
.paces { display: flex; width: 100%; }
.paces button { flex: 1; flex-direction: column; gap: 0; height: auto; padding: 8px 4px; }
.paces button[aria-pressed="true"] { color: var(--brass); }
.paces small { color: var(--faint); font-weight: 400; }

.advice {
  display: grid;
  flex: 1;
  place-content: center;
  min-height: 4em;
  font: italic 1.25rem var(--font-heading);
  text-align: center;
}

.advice.refused { color: var(--danger-ink); }
.unstored { color: var(--danger-ink); font-size: 0.85rem; }
