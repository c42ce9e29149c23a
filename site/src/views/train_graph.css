.train-graph { display: block; width: 100%; height: auto; font-size: 12px }
.grid { stroke: var(--border); stroke-width: 0.6 }
.grid.hour { stroke: var(--input); stroke-width: 0.6 }
.time { fill: var(--muted-foreground); text-anchor: middle }
.station { fill: var(--foreground); text-anchor: end }
.name { fill: var(--muted-foreground); font-size: 0.9em; text-anchor: middle }

polyline { fill: none; stroke-linejoin: round; stroke-linecap: round }
.unchanged { stroke: var(--muted-foreground); stroke-width: 1.4 }
.earlier { stroke: var(--tone); stroke-width: 2; stroke-dasharray: 5 4 }
.later { stroke: var(--tone); stroke-width: 2.6 }
.lost-time { fill: var(--tone-fill); opacity: 0.25 }

@media (max-width: 40rem) {
  .train-graph { font-size: 14px }
}

@media (forced-colors: active) {
  .time, .station, .name { fill: CanvasText }
}
