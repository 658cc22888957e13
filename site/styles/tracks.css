.thread, .casing, .track, .wake { fill: none; stroke-linecap: round; stroke-linejoin: round; }
.threads { opacity: 0.4; }
.thread { stroke-width: 1.5; stroke-opacity: 0.6; }
.casing { stroke: #07111cb3; stroke-width: 9; }
.track { stroke: currentColor; stroke-width: 4; }
.wake { stroke: currentColor; stroke-width: 8; }
.ship path { fill: #fff; stroke: var(--night); stroke-width: 3; paint-order: stroke; }
.day-mark circle { fill: var(--night); stroke: currentColor; stroke-width: 3; }
