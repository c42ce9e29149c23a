// The whole evening as it ran, on a train graph for each branch line.
import widgets/tabs
import ../clock
import ../desk
import ../rules/network { Line }
import ../rules/running { forecast }
import ../rules/timetable { timetable }
import ./graph_frame { Frame, plot_top }
import ./train_graph { TrainGraph }

const branch_lines: List<Line> = [:river, :spa, :mountain]

pub view EveningGraph() {
  var line = Line.river

  live published = forecast(timetable, [], [])
  live frame = Frame {
    line: @line,
    start: clock.replay_start,
    end: desk.shift.now() + 5,
    width: 1300.0,
    height: 300.0,
  }

  <section class="evening-graph" aria-labelledby="evening-title">
    <h3 id="evening-title" class="caption">"The evening as it ran"</h3>
    <div class="framed">
      <tabs.Tabs
        id="lines"
        aria-label="Lines"
        items={branch_lines}
        selected={@line}
        on.select={@line = value}
      >
        view label(tab) { {tab.title} }
      </tabs.Tabs>
      <tabs.Panel id="lines">
        <div class="sheet">
          <TrainGraph
            frame={@frame}
            earlier={@published}
            later={desk.shift.plan}
            label="The trains of the {@line.title}, as published and as they ran"
          >
            x = @frame.x(clock.minute)
            <line class="now" x1={x} x2={x} y1={plot_top - 14.0} y2={@frame.plot_bottom()}/>
          </TrainGraph>
        </div>
      </tabs.Panel>
      <p class="legend">
        <span class="hold">"Ran late"</span>
        <span class="go">"Its published path"</span>
        <span>"Ran on time"</span>
      </p>
    </div>
  </section>
}
