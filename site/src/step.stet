// The step that's being shown. It stays as it was worked out, until a move closes it.
import ./game
import ./hand
import ./hint
import ./rules/attempt { Attempt }
import ./rules/steps { Step, next_step }

data Showing { step: Step, about: Attempt }

var showing: Showing? = none

// A step is only true of the leaves and marks that it was worked out for.
pub live shown: Step? = if @showing is some(showing) and showing.about == game.attempt {
  showing.step
} else {
  none
}

// The player may have scrolled away from the plant or the words, if only to reach the button.
pub fn show() {
  hint.close()
  @showing = Showing { step: next_step(game.attempt, hand.selected), about: game.attempt }
  Window.scroll_into_view("board")
  Window.scroll_into_view("step-words")
}

pub fn close() { @showing = none }

pub fn do_it() {
  if @shown is some(step) { game.make(step) }
}

// Otherwise Undo would bring it back.
task close_after_move {
  restart on game.attempt

  if @shown is none { close() }
}
