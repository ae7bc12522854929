// The step that's being shown. It's only true of the leaves and marks that it was worked out for,
// so game.stet closes it at the next move.
import ./game
import ./hand
import ./hint
import ./rules/steps { Step, next_step }

pub var shown: Step? = none

// The player may have scrolled away from the plant or the words, if only to reach the button.
pub fn show() {
  hint.close()
  @shown = next_step(game.attempt, hand.selected)
  Window.scroll_into_view("board")
  Window.scroll_into_view("step-words")
}

pub fn close() { @shown = none }

pub fn do_it() {
  if @shown is some(step) { game.make(step) }
}
