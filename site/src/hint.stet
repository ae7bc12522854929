// A hint traces the lowest escape from a cell that has a clue. It stays on that cell while the
// leaves change, so the player can watch a leak close.
import ./game
import ./hand
import ./rules/findings { Finding }
import ./rules/rosette { Cell }
import ./step

pub var traced: Cell? = none

pub live finding: Finding? = if @traced is some(cell) {
  game.found.get(cell) else none
} else {
  none
}

// Leaks come first, then the other clues that aren't met, and last those that have no way out yet.
live clues_by_urgency = game.attempt.puzzle.clue_cells()
  .sorted_by(cell => match game.found[cell]?.outcome() {
    some(:leaks) => 0
    some(:too_deep) => 1
    some(:met) => 2
    none => if game.attempt.leaves[cell] is none { 4 } else { 3 }
  })

// Traces the selected clue, or else the most urgent. After that it goes through them all in turn.
pub fn show_next() {
  order = @clues_by_urgency
  if @traced is some(cell) and order.find(cell) is some(at) {
    show(order[(at + 1) % order.size])
  } else if hand.selected is some(cell) and order.has(cell) {
    show(cell)
  } else {
    show(order.first())
  }
}

// The player may have scrolled away from the plant or the words, if only to reach a button.
fn show(clue: Cell?) {
  step.close()
  @traced = clue
  Window.scroll_into_view("board")
  Window.scroll_into_view("hint-words")
}

pub fn close() { @traced = none }

// While a hint or the rain's verdict is showing, choosing a clue traces it.
pub fn follow(cell: Cell) {
  is_wanted = @traced is not none or game.weather == :settled
  if is_wanted and game.found[cell] is not none { show(cell) }
}

task explain_the_rain {
  restart on game.weather

  if game.weather == :raining {
    close()
    step.close()
  }

  if game.weather == :settled and not game.is_won { show(@clues_by_urgency.first()) }
}
