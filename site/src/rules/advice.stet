// Help for a player who's stuck. Every puzzle has one answer, so a leaf that differs from it is
// wrong.
import ./answers { has_one_answer, is_answer }
import ./attempt { Attempt }
import ./rosette { Cell, ring_of }
import ./routes { Height }
import ./puzzle { all_grown }
import ./tally { changes_by_one, fewer_leaves_count_less }

pub type Advice = take_back(Cell) | place(Cell, Height)

// A wrong leaf comes first, since it may be the one that a bare cell needs. The result is none once
// the attempt is the answer.
pub fn advise(attempt: Attempt, preferred: Cell?) -> Advice? {
  claim if result is some(advice) { is_allowed(attempt, advice) }
  claim if has_one_answer(attempt.puzzle) and result is some(advice) {
    every leaves: List<Height?> {
      if is_answer(attempt.puzzle, leaves) { leads_to(attempt, advice, leaves) }
    }
  }

  claim if has_one_answer(attempt.puzzle) {
    (result is none) == is_answer(attempt.puzzle, attempt.leaves)
  }

  answer = attempt.puzzle.answer
  cells = attempt.puzzle.rosette.cells().sorted_by(cell => cell != preferred)
  wrong = cells.first_where(cell => attempt.leaves[cell] is some(height) and height != answer[cell])
  if wrong is some(cell) { return :take_back(cell) }
  bare = try cells.first_where(cell => attempt.leaves[cell] is none)
  proof fewer_leaves_count_less(attempt.leaves.with_item_at(bare, answer[bare]), all_grown(answer))
  proof changes_by_one(attempt.leaves, bare, answer[bare])
  :place(bare, answer[bare])
}

// The move is one that changes something, and that won't be refused.
spec fn is_allowed(attempt: Attempt, advice: Advice) -> Bool {
  match advice {
    :take_back(cell) => cell < attempt.leaves.size
      and attempt.leaves[cell] is not none
      and not attempt.puzzle.is_rooted[cell]
    :place(cell, height) => cell < attempt.leaves.size
      and attempt.leaves[cell] is none
      and not attempt.puzzle.is_rooted[cell]
      and attempt.spare(ring_of(cell), height) > 0
  }
}

// A leaf that's taken back doesn't belong there, and one that's placed does.
spec fn leads_to(attempt: Attempt, advice: Advice, leaves: [Height?]) -> Bool {
  match advice {
    :take_back(cell) => leaves.get(cell) != attempt.leaves.get(cell)
    :place(cell, height) => cell < leaves.size and leaves[cell] == height
  }
}
