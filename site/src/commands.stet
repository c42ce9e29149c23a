// The keyboard's commands, and the dialogs that they and the top buttons open.
import widgets/shortcuts { Command }
import ./desk
import ./rules/shift { Choice }

pub type Action = hold | go | tick_best | next | undo | evenings | help
pub type Dialog = evenings | help

pub const all: List<Command<Action>> = [
  Command { id: :hold, label: "Hold the train", keys: "h" },
  Command { id: :go, label: "Let it go", keys: "g" },
  Command { id: :tick_best, label: "Tick the best further holds", keys: "b" },
  Command { id: :next, label: "Open the next connection in the queue", keys: "n" },
  Command { id: :undo, label: "Undo the last order", keys: "u" },
  Command { id: :evenings, label: "Choose an evening", keys: "e" },
  Command { id: :help, label: "Show this help", keys: "?" },
]

pub var open_dialog: Dialog? = none

pub fn close_dialog() { @open_dialog = none }

pub fn run(action: Action) {
  match action {
    :hold => answer(:hold)
    :go => answer(:go)
    :tick_best => desk.tick_best()
    :next => open_next()
    :undo => desk.undo()
    :evenings => @open_dialog = :evenings
    :help => @open_dialog = :help
  }
}

fn answer(choice: Choice) {
  if desk.dilemma is some(dilemma) { desk.give(dilemma.order(choice)) }
}

fn open_next() {
  queue = desk.shift.queue
  position = queue.find(desk.open_connection else return) else return
  desk.pick(queue[(position + 1) % queue.size])
}
