/* On a narrow screen the triangle goes right under the chart, so that a drag can be watched. */
@media (max-width: 860px) {
  main { padding: 12px 10px 32px; }

  .bridge { position: relative; grid-template-columns: minmax(0, 1fr); gap: 8px; }
  .chart-panel { display: contents; }
  .main-chart { order: -2; border-radius: 12px; }
  .helm { order: -1; }
  .triangle { max-width: 340px; }
}

/* The chart is drawn at under half its size here, so its lines and words are heavier. */
@media (max-width: 600px) {
  .settings { display: grid; grid-template-columns: 1fr 1fr; gap: 8px; width: 100%; }
  .settings label { display: grid; gap: 2px; font-size: 0.8rem; }
  .settings select { width: 100%; min-width: 0; padding-left: 8px; font-size: 0.85rem; }

  .main-chart .casing { stroke-width: 15; }
  .main-chart .track { stroke-width: 8; }
  .main-chart .wake { stroke-width: 14; }
  .main-chart .saved-line, .preview { stroke-width: 5; }
  .main-chart .ship path, .token > * { scale: 1.9; }
  .main-chart .day-mark text, .main-chart .storm text { font-size: 30px; }
  .main-chart .harbor text { font-size: 25px; }
  .main-chart .wait-mark text { display: none; }

  .timeline { grid-template-columns: auto minmax(0, 1fr); }
  .week { grid-column: 1 / -1; }
}
