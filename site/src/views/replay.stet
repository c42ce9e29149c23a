// The controls for watching a finished shift again on the track map.
import icons { Icon }
import ../clock
import ../desk
import ../rules/timetable { clock_text }

pub view Replay() {
  live is_playing = clock.replay.running

  <div class="replay">
    <button
      class="small"
      on.click={if @is_playing { clock.pause_at(clock.minute) } else { clock.replay() }}
    >
      <Icon name={if @is_playing { icons.pause } else { icons.play }}/>
      if @is_playing { "Pause" } else { "Replay" }
    </button>
    <input
      type="range"
      aria-label="Time of the replay"
      aria-valuetext={clock_text(clock.minute)}
      min={clock.replay_start}
      max={desk.shift.now()}
      value={clock.minute}
      on.input={clock.pause_at(value)}
    />
  </div>
}
