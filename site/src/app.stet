import icons { Icon }
import widgets/shortcuts
import ./commands
import ./desk
import ./views/decision { Decision }
import ./views/desk_log { DeskLog }
import ./views/evening_picker { EveningPicker }
import ./views/help { Help }
import ./views/masthead { Masthead }
import ./views/queue { Queue }
import ./views/replay { Replay }
import ./views/report { Report }
import ./views/track_map { TrackMap }

view Page() {
  var listener = shortcuts.Listener()

  fn press(key: KeyEvent) {
    // A key that's held down mustn't answer one connection after another.
    if key.repeat or commands.open_dialog is not none { return }
    if @listener.press(key, commands.all) is some(action) { commands.run(action) }
  }

  <div class="page" on.keydown={press(event)}>
    <div class="panel dark">
      <Masthead><Tools/></Masthead>
      <TrackMap/>
      if desk.shift.is_over() { <Replay/> }
    </div>
    if desk.dilemma is some(dilemma) {
      <main class="desk">
        <Queue/>
        <Decision dilemma={dilemma}/>
        <DeskLog/>
      </main>
    } else {
      <Report/>
    }
    if commands.open_dialog == :evenings { <EveningPicker on.close={commands.close_dialog()}/> }
    if commands.open_dialog == :help { <Help on.close={commands.close_dialog()}/> }
  </div>
}

view Tools() {
  <button class="ghost" disabled={desk.shift.log.is_empty()} on.click={commands.run(:undo)}>
    <Icon name={icons.undo_2}/>"Undo"
  </button>
  <button class="ghost" on.click={commands.run(:evenings)}>
    <Icon name={icons.calendar_days}/>"Evenings"
  </button>
  <button class="ghost" on.click={commands.run(:help)}>
    <Icon name={icons.circle_question_mark}/>"Help"
  </button>
}
