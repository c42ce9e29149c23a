.track-map { overflow-x: auto; padding-block: 0.2rem 0.4rem; scrollbar-width: thin }
svg { display: block; width: 100%; height: auto }

.interchange { fill: #1a2c44 }
.track { fill: none; stroke: #52667f; stroke-width: 2.5 }
.track.occupied { stroke: #ff7a6b }
.loop { fill: var(--panel); stroke: #b9c7d9; stroke-width: 2; stroke-linejoin: round }
.stop { fill: var(--panel); stroke: #b9c7d9; stroke-width: 2 }
.place { fill: #b9c7d9; font-size: 11.5px; text-anchor: middle }

.marker { fill: #a9c4e8 }
.marker.late { fill: #f5b33c }
.marker path { stroke: var(--panel); stroke-width: 1.5; stroke-linejoin: round }
.marker.in-question path { stroke: #fff; filter: drop-shadow(0 0 4px #fff9) }
.marker text { fill: #0f1b2b; font-size: 11px; font-weight: 700; text-anchor: middle }

/* Forced colours replace the panel's background, but leave a drawing's own colours alone. */
@media (forced-colors: active) {
  .interchange { fill: none; stroke: CanvasText; stroke-dasharray: 2 4 }
  .loop, .stop { fill: Canvas; stroke: CanvasText }
  .place { fill: CanvasText }
  .marker.in-question path { stroke: CanvasText; stroke-width: 2.5 }
}
