// The geometry of a train graph, in which time runs across and the line runs down.
import ../rules/network { Line, Station }
import ../rules/running { Plan }
import ../rules/timetable { Minute, Train, timetable }

pub const plot_left = 104.0
pub const plot_top = 44.0
const right_margin = 18.0
const bottom_margin = 34.0

pub data Frame { line: Line, start: Minute, end: Minute, width: F64, height: F64 } where start < end

pub fn Frame.plot_right(self) -> F64 { @width - right_margin }
pub fn Frame.plot_bottom(self) -> F64 { @height - bottom_margin }

pub fn Frame.x(self, time: Minute) -> F64 {
  plot_left + (@plot_right() - plot_left) * F64(time - @start) / F64(@end - @start)
}

// Stations are spaced by running time, so that a punctual train is a nearly straight line.
pub fn Frame.y(self, station: Station) -> F64 {
  sections = @line.sections(:down)
  position = @line.stations(:down).find(station) else panic("the station isn't on this line")
  part = sections[..position].sum(section => section.minutes)
  whole = sections.sum(section => section.minutes)
  plot_top + (@plot_bottom() - plot_top) * F64(part) / F64(whole)
}

// The times that get a grid line, which is one every ten minutes.
pub fn Frame.ticks(self) -> List<Minute> {
  var times = List<Minute>()
  for time in @start.ceil_div(10) * 10..=@end by 10 { times.push(time) }

  times
}

pub fn Frame.trains(self, plan: Plan) -> List<Train> {
  var trains = List<Train>()
  for run in plan.runs {
    is_in_frame = run.leg.train.line == @line and run.arrives > @start and run.leg.departs < @end
    if is_in_frame and not trains.has(run.leg.train) { trains.push(run.leg.train) }
  }

  trains
}

// The corners of a train's line, with one for each departure and each arrival.
pub fn Frame.corners(self, train: Train, plan: Plan) -> List<Text> {
  var corners = List<Text>()
  for id in train.legs() {
    run = plan.runs[id]
    corners.push(@point(run.departs, run.leg.from()))
    corners.push(@point(run.arrives, run.leg.to()))
  }

  corners
}

fn Frame.point(self, time: Minute, station: Station) -> Text {
  "{@x(time).to_fixed(1)},{@y(station).to_fixed(1)}"
}

// An SVG transform that lays a name along the train's first leg that's wholly in the frame.
pub fn Frame.label_transform(self, train: Train, plan: Plan) -> Text? {
  id = try train.legs()
    .first_where(id => plan.runs[id].departs >= @start and plan.runs[id].arrives <= @end)
  run = plan.runs[id]
  (x1, y1) = (@x(run.departs), @y(timetable[id].from()))
  (x2, y2) = (@x(run.arrives), @y(timetable[id].to()))
  degrees = (y2 - y1).atan2(x2 - x1).to_degrees()
  "translate({((x1 + x2) / 2.0).to_fixed(1)} {((y1 + y2) / 2.0).to_fixed(1)}) rotate({degrees.to_fixed(1)})"
}
