import ./desk
import ./views/decision { Decision }
import ./views/masthead { Masthead }
import ./views/queue { Queue }
import ./views/replay { Replay }
import ./views/report { Report }
import ./views/track_map { TrackMap }

view Page() {
  <div class="page">
    <div class="panel dark">
      <Masthead/>
      <TrackMap/>
      if desk.shift.is_over() { <Replay/> }
    </div>
    if desk.dilemma is some(dilemma) {
      <main class="desk">
        <aside><Queue/></aside>
        <Decision dilemma={dilemma}/>
      </main>
    } else {
      <Report/>
    }
  </div>
}
