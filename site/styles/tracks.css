.thread, .casing, .track, .wake { fill: none; stroke-linecap: round; stroke-linejoin: round; }
.threads { opacity: 0.4; }
.thread { stroke-width: 1.5; stroke-opacity: 0.6; }
.casing { stroke: #07111cb3; stroke-width: 9; }
.track { stroke: currentColor; stroke-width: 4; }
.wake { stroke: currentColor; stroke-width: 8; }
.ship path { fill: #fff; stroke: var(--night); stroke-width: 3; paint-order: stroke; }
.day-mark circle { fill: var(--night); stroke: currentColor; stroke-width: 3; }
.wait-mark path { fill: currentColor; stroke: var(--night); stroke-width: 2; }
.chart .wait-mark text { fill: currentColor; font-size: 15px; }

.saved-line { fill: none; stroke-width: 2.5; stroke-dasharray: 7 6; }
.token circle { stroke: var(--night); stroke-width: 2; }
.chart .token text { fill: var(--night); stroke: none; font-weight: 700; }

/* A small chart is a third of the size, so its lines are drawn heavier. */
.small-chart .casing { stroke-width: 16; }
.small-chart .track { stroke-width: 7; }
.small-chart .wake { stroke-width: 15; }
.small-chart .ship path { scale: 2.2; }
.stopped, .stop { fill: none; stroke-width: 9; stroke-linecap: round; stroke-linejoin: round; }
.stopped { stroke: var(--faint); }
.stop { stroke: var(--danger-ink); }

@media (min-width: 601px) {
  .main-chart :is(.stopped, .stop) { stroke-width: 5; }
}
