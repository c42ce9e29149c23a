// The dispatcher's train graph, which lays one plan over another and shades the difference.
import ../rules/running { Plan }
import ../rules/timetable { Train, clock_text }
import ./graph_frame { Frame, plot_left, plot_top }

// `children` are drawn on top, in the frame's coordinates.
pub view TrainGraph(frame: Frame, earlier: Plan, later: Plan, label: Str, children: view()) {
  live plot_width = frame.plot_right() - plot_left

  <svg class="train-graph" viewBox="0 0 {frame.width} {frame.height}" role="img" aria-label={label}>
    <Grid frame={frame}/>
    // An inner svg cuts off the parts of trips that are outside the frame's hours.
    <svg
      x={plot_left}
      width={@plot_width}
      height={frame.height}
      viewBox="{plot_left} 0 {@plot_width} {frame.height}"
    >
      for train in frame.trains(later) key train {
        <Trip frame={frame} train={train} earlier={earlier} later={later}/>
      }
    </svg>
    children()
  </svg>
}

view Grid(frame: Frame) {
  for time in frame.ticks() {
    <line
      class="grid"
      class.hour={time % 60 == 0}
      x1={frame.x(time)}
      x2={frame.x(time)}
      y1={plot_top}
      y2={frame.plot_bottom()}
    />
    if time % 30 == 0 {
      <text class="time" x={frame.x(time)} y={frame.height - 12.0}>{clock_text(time)}</text>
    }
  }
  for station in frame.line.stations(:down) {
    y = frame.y(station)
    <line class="grid hour" x1={plot_left} x2={frame.plot_right()} y1={y} y2={y}/>
    <text class="station" x={plot_left - 8.0} y={y + 4.0}>{station.title}</text>
  }
}

view Trip(frame: Frame, train: Train, earlier: Plan, later: Plan) {
  live before = frame.corners(train, earlier)
  live after = frame.corners(train, later)

  <g class="trip" data-train={train.name()}>
    if @before == @after {
      <polyline class="unchanged" points={@before.join(" ")}/>
    } else {
      <polygon class="lost-time hold" points={(@before + @after.reversed()).join(" ")}/>
      <polyline class="earlier go" points={@before.join(" ")}/>
      <polyline class="later hold" points={@after.join(" ")}/>
    }
    if frame.label_transform(train, later) is some(transform) {
      // Either way, the name is on the side that's clear of the shading.
      <text class="name" transform={transform} y={if train.direction == :down { -5 } else { 14 }}>
        {train.name()}
      </text>
    }
  </g>
}
