// The dialog in which an evening is chosen.
import icons { Icon }
import widgets/dialog
import ../desk
import ../rules/evening { EveningNumber, Story, last_evening }

pub view EveningPicker(on.close) {
  var typed: EveningNumber? = none

  fn start(number: EveningNumber) {
    desk.start(number)
    on.close()
  }

  fn start_at_random() {
    first_drawn = Story.all.size + 1
    start(first_drawn + Random.below(last_evening - first_drawn + 1))
  }

  <dialog.Dialog aria-labelledby="picker-title" on.close={on.close()}>
    <h2 id="picker-title">"Choose an evening"</h2>
    if not desk.shift.log.is_empty() {
      <p class="alert warning">
        if desk.shift.is_over() {
          "Starting an evening clears the report of the shift you've finished."
        } else {
          "Starting an evening clears the orders of the shift you're on."
        }
      </p>
    }
    <div class="stories">
      for story in Story.all {
        <button class="plain story" aria-label={story.title} on.click={start(story.number)}>
          <b>"{story.number}"</b>
          <strong>{story.title}</strong>
          <small>{story.summary}</small>
        </button>
      }
      <button class="plain story" aria-label="A random evening" on.click={start_at_random()}>
        <b><Icon name={icons.dices}/></b>
        <strong>"A random evening"</strong>
        <small>"New delays and new passengers. Give a friend its number, and compare."</small>
      </button>
    </div>
    <form on.submit={start(@typed else return)}>
      <label>
        "Or a number, 1 to {last_evening}"
        <input inputmode="numeric" value={edit @typed}/>
      </label>
      <button disabled={@typed is none}>"Start"</button>
      <button type="button" class="ghost" on.click={on.close()}>"Cancel"</button>
    </form>
  </dialog.Dialog>
}
