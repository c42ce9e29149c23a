figure { margin: 0 }
.feeder { fill: var(--primary-text); font-weight: 600 }
.feeder path { fill: none; stroke: var(--primary-text); stroke-width: 2 }
.feeder text { paint-order: stroke; stroke: var(--card); stroke-width: 4 }

@media (forced-colors: active) {
  .feeder text { fill: CanvasText; stroke: Canvas }
}
