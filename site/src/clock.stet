// The time that the page shows. It's the shift's own, except while it's catching up after an order
// or while a finished shift is being replayed.
import ./desk
import ./rules/timetable { Minute, at }

pub const replay_start = at(16, 30)
const replay_ms_per_minute = 70.0
const catch_up_ms_per_minute = 60.0
const longest_catch_up_ms = 2000.0

var shown: F64? = none

// In minutes since midnight, with a fraction so that the trains move smoothly.
pub live time = @shown else F64(desk.shift.now())
pub live minute = @time.floor().to_int() else panic("the time is a number")

// Runs on from an earlier time to the shift's, so that the trains are seen to move.
pub action catch_up(from: F64) {
  restart if running

  replay.stop()
  if not Window.matches_media("(prefers-reduced-motion: reduce)") {
    minutes = (F64(desk.shift.now()) - from).abs()
    await wind(from, min(minutes * catch_up_ms_per_minute, longest_catch_up_ms))
  }

  @shown = none
}

// Plays on from where the replay was paused, or else from the start of the evening.
pub action replay() {
  skip if running

  is_paused = not catch_up.running and @minute < desk.shift.now()
  from = if is_paused { @time } else { F64(replay_start) }
  catch_up.stop()
  await wind(from, (F64(desk.shift.now()) - from) * replay_ms_per_minute)
  @shown = none
}

pub fn pause_at(minute: Minute) {
  catch_up.stop()
  replay.stop()
  @shown = F64(minute)
}

// Goes straight to the shift's own time.
pub fn reset() {
  catch_up.stop()
  replay.stop()
  @shown = none
}

fn wind(from: F64, milliseconds: F64) {
  @shown = from
  start = await Window.next_frame()
  loop {
    elapsed = (await Window.next_frame()) - start
    if elapsed >= milliseconds { return }
    @shown = from + (F64(desk.shift.now()) - from) * elapsed / milliseconds
  }
}
