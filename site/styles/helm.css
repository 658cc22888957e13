.helm { display: flex; flex-direction: column; gap: 8px; padding: 14px 16px; }
.hint { color: var(--faint); font-size: 0.85rem; }

.triangle {
  display: grid;
  grid-template-columns: 1fr 1fr;
  width: 100%;
  max-width: 460px;
  margin-inline: auto;
}

.corner { min-height: 0; padding: 3px 8px; color: var(--brass); font-size: 1rem; }
.corner b { min-width: 2.4em; color: var(--ink); text-align: left; }
.corner.time { grid-column: 1 / -1; justify-self: center; }
.corner.fuel { justify-self: start; }
.corner.calm { justify-self: end; }

.balances {
  grid-column: 1 / -1;
  width: 100%;
  overflow: visible;
  border-radius: 8px;
  cursor: crosshair;
  touch-action: none;
  user-select: none;
}

.uncharted { fill: #14273a; stroke: #3b5873; stroke-width: 1.5; stroke-linejoin: round; }
.region { stroke: #07111c99; stroke-width: 0.6; stroke-linejoin: round; fill-opacity: 0.16; }
.region.settled { fill-opacity: 1; transition: fill-opacity 0.4s; }
.chosen-region { fill: none; stroke: #fff; stroke-width: 2; stroke-linejoin: round; }
.pin circle { fill: var(--night); stroke: var(--brass); }
.pin text { fill: var(--brass); font-size: 13px; font-weight: 700; text-anchor: middle; }
.chosen-region, .pin, .marker { pointer-events: none; }
.marker circle { fill: #fff; stroke: var(--night); stroke-width: 3; }
.marker .halo { fill: #ffffff26; stroke: #ffffff99; stroke-width: 1.5; }
.marker.searching .halo { stroke-dasharray: 5 5; }

.progress {
  display: flex;
  align-items: center;
  justify-content: space-between;
  gap: 8px;
  color: var(--faint);
  font-size: 0.85rem;
}

.choice {
  display: flex;
  flex: 1;
  flex-direction: column;
  justify-content: space-between;
  gap: 8px;
  min-height: 180px;
  padding-top: 10px;
  border-top: 1px solid var(--edge);
  outline: none;
}

.choice header { display: flex; align-items: center; gap: 8px; }
.swatch { display: inline-block; flex: none; width: 14px; height: 14px; border-radius: 4px; }
.verdict { margin-left: auto; color: var(--faint); font-size: 0.85rem; }
.waiting { margin: auto; color: var(--faint); text-align: center; }
.summary { color: var(--faint); font-size: 0.85rem; }
.choice .standing { padding: 0; }
.safe-range, .worst { font-size: 0.85rem; }
.safe-range.unsafe { color: var(--danger-ink); }

.figures { display: grid; grid-template-columns: 1.1fr 0.8fr 1.1fr; gap: 8px; margin: 0; }
.figures dt { color: var(--faint); font-size: 0.8rem; }
.figures dd { margin: 0; font-size: 1.4rem; font-weight: 600; white-space: nowrap; }
.figures small { color: var(--faint); font-size: 0.8rem; font-weight: 400; }
