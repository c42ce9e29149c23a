// The panel above the desk, which shows the tracks and where every train is.
import viewport
import ../clock
import ../desk
import ../rules/network { Line, Section, Station }
import ../rules/timetable { Train, timetable }
import ../rules/whereabouts { Sighting, sightings }
import ./words { station_of }

const map_width = 1200.0

// The map is never drawn narrower than this, or its names couldn't be read.
const least_pixels = 980.0

// How far each of two parallel tracks is from the line's middle.
const track_offset = 9.0

table line_y(line: Line) -> F64 {
  :main          => 33.0
  :river or :spa => 88.0
  :mountain      => 130.0
}

table station_x(station: Station, line: Line) -> F64 {
  :praha or :lazne_vresna                | _      => 50.0
  :svata_anna                            | _      => 155.0
  :breziny                               | _      => 260.0
  :olsany                                | _      => 365.0
  :jasenec                               | :spa   => 475.0
  :jasenec                               | :river => 565.0
  :jasenec                               | _      => 520.0
  :lipnicka                              | _      => 685.0
  :mlynce                                | _      => 800.0
  :dubova                                | _      => 920.0
  :hute                                  | _      => 1035.0
  :brno or :kamenny_brod or :cerna_skala | _      => 1150.0
}

fn has_loop(station: Station) -> Bool { station is :mlynce | :breziny }

pub view TrackMap() {
  live seen = sightings(desk.shift.plan, clock.time)

  // On a narrow screen the map scrolls sideways, and follows the connection that's open. A wide
  // one has nothing to scroll, so a change of width starts this again.
  task follow_question {
    restart on desk.open_connection, desk.evenings_started, viewport.width

    station = desk.open_connection.map(station_of) else :jasenec
    await next_draw()
    left = station_x(station, :main) * least_pixels / map_width - F64(viewport.width) / 2.0
    Window.scroll("track-map", left.to_int_clamped(0, 10_000), 0)
  }

  <div id="track-map" class="track-map" tabindex="0" role="group" aria-label="Track map">
    <svg
      viewBox="0 0 {map_width} 152"
      style.min-width="{least_pixels}px"
      role="img"
      aria-label="The lines round Jasenec, and the trains on them"
    >
      <rect class="interchange" x="434" y="2" width="172" height="105" rx="10"/>
      <rect class="interchange" x="880" y="55" width="80" height="92" rx="10"/>
      for section in Section.all {
        <Track
          section={section}
          is_occupied={@seen.any(one => one.leg.section == section and one.progress is not none)}
        />
      }
      for line in Line.all {
        for station in line.stations(:down) { <Stop line={line} station={station}/> }
      }
      for one in @seen key one.leg.train { <Marker seen={one}/> }
    </svg>
  </div>
}

view Track(section: Section, is_occupied: Bool) {
  live from = station_x(section.near, section.line)
  live to = station_x(section.far, section.line)
  live y = line_y(section.line)

  if section.is_single_track() {
    <path class="track" class.occupied={is_occupied} d="M {@from} {@y} H {@to}"/>
  } else {
    <path
      class="track"
      d="M {@from} {@y - track_offset} H {@to} M {@from} {@y + track_offset} H {@to}"
    />
  }
}

view Stop(line: Line, station: Station) {
  live x = station_x(station, line)
  live y = line_y(line)

  // An interchange is named on just one of its lines.
  live is_named = if station == :jasenec {
    line == :main
  } else {
    station != :dubova or line == :river
  }

  if has_loop(station) {
    <path class="loop" d="M {@x - 42.0} {@y} l 10 -9 h 64 l 10 9 l -10 9 h -64 z"/>
  } else if line == :main {
    <rect class="stop" x={@x - 4.5} y={@y - 13.0} width="9" height="26" rx="4.5"/>
  } else {
    <circle class="stop" cx={@x} cy={@y} r="4.5"/>
  }
  if @is_named {
    <text class="place" x={@x} y={@y - (if line == :mountain { 13.0 } else { 20.0 })}>
      {station.title}
    </text>
  }
}

view Marker(seen: Sighting) {
  live train = seen.leg.train
  live from = station_x(seen.leg.from(), @train.line)
  live to = station_x(seen.leg.to(), @train.line)
  live x = @from + (@to - @from) * (seen.progress else 0.0)
  live side = if @to > @from { track_offset } else { -track_offset }
  live y = line_y(@train.line) + @side * separation(@train.line, @x)

  <g
    class="marker"
    class.late={seen.minutes_late > 0}
    class.in-question={is_in_question(@train)}
    data-train={@train.name()}
    transform="translate({@x.to_fixed(1)} {@y.round_to(1)})"
  >
    <path
      d="M -32 -8 H 28 L 36 0 L 28 8 H -32 Z"
      transform="scale({if @to > @from { 1 } else { -1 }} 1)"
    />
    <text y="3.8">
      if seen.minutes_late > 0 { "{@train.number()} +{seen.minutes_late}" } else { {@train.name()} }
    </text>
  </g>
}

// How far a train at `x` is onto its own side, from 0 to 1. It swings out as it nears a loop, so
// that two trains which meet there are never drawn on top of each other.
fn separation(line: Line, x: F64) -> F64 {
  if line == :main { return 1.0 }
  meeting_place = line.stations(:down).first_where(has_loop) else return 0.0
  distance = (x - station_x(meeting_place, line)).abs()
  ((84.0 - distance) / 14.0).clamp(0.0, 1.0)
}

fn is_in_question(train: Train) -> Bool {
  desk.open_connection is some(open)
    and (timetable[open.feeder].train == train or timetable[open.onward].train == train)
}
