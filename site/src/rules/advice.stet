// Help for a player who's stuck. Every puzzle has one answer, so a leaf that differs from it is
// wrong.
import ./attempt { Attempt }
import ./rosette { Cell }
import ./routes { Height }

pub type Advice = take_back(Cell) | place(Cell, Height)

// A wrong leaf comes first, since it may be the one that a bare cell needs. The result is none once
// the attempt is the answer.
pub fn advise(attempt: Attempt, preferred: Cell?) -> Advice? {
  answer = attempt.puzzle.answer
  cells = attempt.puzzle.rosette.cells().sorted_by(cell => cell != preferred)
  wrong = cells.first_where(cell => attempt.leaves[cell] is some(height) and height != answer[cell])
  if wrong is some(cell) { return :take_back(cell) }
  bare = try cells.first_where(cell => attempt.leaves[cell] is none)
  :place(bare, answer[bare])
}
