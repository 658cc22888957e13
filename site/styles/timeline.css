.timeline {
  display: grid;
  grid-template-columns: auto 10rem minmax(0, 1fr);
  align-items: center;
  gap: 4px 12px;
  padding: 8px 14px 10px;
}

.play { width: 44px; height: 44px; border-radius: 50%; background: var(--brass); color: var(--night); }
.moment { display: grid; }
.now { font-size: 1.15rem; font-weight: 600; }
.report { color: var(--faint); font-size: 0.85rem; white-space: nowrap; }
.week input { display: block; width: 100%; margin: 0; }

/* The margin is half of the slider's thumb, so that each hour lines up with the slider's. */
.week > :not(input) { margin-inline: 8px; }

.days { display: flex; color: var(--faint); font-size: 0.75rem; }
.days span { flex: 1; padding-left: 4px; border-left: 1px solid var(--edge); }

.graph-title { display: block; color: var(--faint); font-size: 0.75rem; }
.profile { display: block; width: calc(100% - 16px); height: 66px; overflow: visible; color: #5894bb; }
.profile * { vector-effect: non-scaling-stroke; }
.profile .waves { fill: currentColor; fill-opacity: 0.75; }
.profile .limit { stroke: var(--danger-ink); stroke-dasharray: 4 4; }
.profile .cursor { stroke: var(--ink); }
