import icons { Icon }
import ./desk
import ./views/decision { Decision }
import ./views/desk_log { DeskLog }
import ./views/evening_picker { EveningPicker }
import ./views/masthead { Masthead }
import ./views/queue { Queue }
import ./views/replay { Replay }
import ./views/report { Report }
import ./views/track_map { TrackMap }

view Page() {
  var is_choosing = false

  <div class="page">
    <div class="panel dark">
      <Masthead>
        <button class="ghost" disabled={desk.shift.log.is_empty()} on.click={desk.undo()}>
          <Icon name={icons.undo_2}/>"Undo"
        </button>
        <button class="ghost" on.click={@is_choosing = true}>
          <Icon name={icons.calendar_days}/>"Evenings"
        </button>
      </Masthead>
      <TrackMap/>
      if desk.shift.is_over() { <Replay/> }
    </div>
    if desk.dilemma is some(dilemma) {
      <main class="desk">
        <Queue/>
        <Decision dilemma={dilemma}/>
        <DeskLog/>
      </main>
    } else {
      <Report/>
    }
    if @is_choosing { <EveningPicker on.close={@is_choosing = false}/> }
  </div>
}
