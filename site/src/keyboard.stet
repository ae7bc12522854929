// The keys. One list of commands feeds both the listener and the sheet in the help.
import widgets/shortcuts { Command }
import ./drag
import ./game
import ./hand
import ./hint
import ./rules/rosette { Direction }
import ./rules/routes { Height }
import ./step

pub type Action = take_back | pencil | place_marks | let_go | hint | step | rain | undo | redo

pub const commands: List<Command<Action>> = [
  Command { id: :take_back, label: "Take the leaf back, or rub out the marks", keys: "backspace" },
  Command { id: :pencil, label: "Turn Pencil on or off", keys: "p" },
  Command { id: :place_marks, label: "Place marks", keys: "m" },
  Command { id: :let_go, label: "Let go, and close the hint or step", keys: "escape" },
  Command { id: :hint, label: "Hint", keys: "h" },
  Command { id: :step, label: "Show a step", keys: "s" },
  Command { id: :rain, label: "Let it rain", keys: "r" },
  Command { id: :undo, label: "Undo", keys: "mod+z" },
  Command { id: :redo, label: "Redo", keys: "mod+shift+z" },
]

var listener = shortcuts.Listener()

pub fn press(key: KeyEvent) {
  if @listener.press(key, commands) is some(command) { return run(command) }
  if key.ctrl or key.meta or key.alt { return }
  if direction_of(key.key) is some(direction) {
    key.prevent_default()
    move(direction)
  } else if key.key == "Delete" {
    hand.take_back()
  } else if Height.of(key.key.to_int() else 0) is some(height) {
    hand.type_height(height)
  }
}

fn run(command: Action) {
  match command {
    :take_back => hand.take_back()
    :pencil => hand.toggle_pencil()
    :place_marks => hand.place_marks()
    :let_go => {
      drag.cancel()
      hand.let_go()
      hint.close()
      step.close()
    }
    :hint => hint.show_next()
    :step => step.show()
    :rain => hand.ask_for_rain()
    :undo => game.undo()
    :redo => game.redo()
  }
}

table direction_of(key: Str) -> Direction? {
  "ArrowLeft"  => :left
  "ArrowRight" => :right
  "ArrowUp"    => :up
  "ArrowDown"  => :down
  else         => none
}

fn move(direction: Direction) {
  cell = if hand.selected is some(from) {
    game.rosette.step(from, direction)
  } else {
    hand.last_cell
  }

  hand.select(cell)
  Window.focus("cell-{cell}")
}
