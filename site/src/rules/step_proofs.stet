part of steps

// Why a step is right, and why steps can't go on for ever.
import ./answers { has_an_answer }
import ./deduction { Option, every_cell_has_a_level, rain_on }
import ./outlook { admits_each_answer, is_choice }
import ./reasons { is_true }
import ./rosette { ring_of }
import ./tally { changes_by_one, fewer_leaves_count_less }

spec fn has_wrong_leaf(attempt: Attempt, cell: Cell) -> Bool {
  cell < attempt.leaves.size
    and attempt.leaves[cell] is some(height)
    and height != attempt.puzzle.answer[cell]
}

// What the step says is so of the puzzle's own answer.
spec fn Step.suits(self, attempt: Attempt) -> Bool {
  answer = attempt.puzzle.answer
  match self {
    :wrong_leaf(cell) => has_wrong_leaf(attempt, cell)
    :wrong_marks(cell) => is_bare(attempt, cell)
      and not attempt.marks[cell].is_empty()
      and not attempt.marks[cell].has(answer[cell])
    :last_height(cell, height) =>
      is_bare(attempt, cell) and height == answer[cell] and attempt.spare(ring_of(cell), height) > 0
    :deduced(deduction) => is_bare(attempt, deduction.cell)
      and deduction.remaining.has(answer[deduction.cell])
      and attempt.spare(ring_of(deduction.cell), answer[deduction.cell]) > 0
      and narrows(attempt, deduction)
    :rain => every cell, leaf in attempt.leaves { leaf == answer[cell] }
  }
}

spec fn is_bare(attempt: Attempt, cell: Cell) -> Bool {
  cell < attempt.leaves.size and attempt.leaves[cell] is none
}

// It rules out some of the cell's choices, and the rest remain.
spec fn narrows(attempt: Attempt, deduction: Deduction) -> Bool {
  require deduction.cell < attempt.leaves.size

  not deduction.ruled_out.is_empty()
    and (every height in deduction.ruled_out { is_choice(attempt, deduction.cell, height) })
    and every height: Height {
      deduction.remaining.has(height)
        == (is_choice(attempt, deduction.cell, height) and not deduction.ruled_out.has(height))
    }
}

// Once the rain has fallen on these leaves, every link is true, and the cell has a height that
// remains.
spec fn Step.holds_for(self, attempt: Attempt, leaves: [Height?]) -> Bool {
  require leaves.size == attempt.leaves.size

  match self {
    :last_height(cell, height) => cell < leaves.size and leaves[cell] == height
    :deduced(deduction) => deduction.cell < leaves.size
      and (leaves[deduction.cell] is some(height) and deduction.remaining.has(height))
      and every link in deduction.links { is_true(link, rain_on(attempt.puzzle.rosette, leaves)) }
    else => true
  }
}

spec fn Step.follows_from(self, outlook: Outlook) -> Bool {
  match self {
    :last_height(cell, height) => cell < outlook.leaves.size
      and outlook.leaves[cell] is none
      and outlook.choices[cell] == [height]
    :deduced(deduction) => deduction.follows_from(outlook)
    else => false
  }
}

proof fn holds_for_each_answer(step: Step, outlook: Outlook, attempt: Attempt, leaves: [Height?]) {
  require step.follows_from(outlook) and outlook.shows(attempt)
  require is_answer(attempt.puzzle, leaves) and goes_on_from(attempt, leaves)
  claim step.holds_for(attempt, leaves)

  every_cell_has_a_level(attempt.puzzle.rosette, leaves)
  admits_each_answer(outlook, attempt, leaves, rain_on(attempt.puzzle.rosette, leaves))
}

proof fn suits_the_answer(step: Step, outlook: Outlook, attempt: Attempt) {
  require step.follows_from(outlook) and outlook.shows(attempt)
  require goes_on_from(attempt, all_grown(attempt.puzzle.answer))
  claim step.suits(attempt)

  spec answer = attempt.puzzle.answer
  has_an_answer(attempt.puzzle)
  holds_for_each_answer(step, outlook, attempt, all_grown(answer))
  if step.cell() is some(cell) {
    fewer_leaves_count_less(attempt.leaves.with_item_at(cell, answer[cell]), all_grown(answer))
    changes_by_one(attempt.leaves, cell, answer[cell])
  }
}

spec fn mark_count(marks: [Height]) -> Int {
  claim 0 <= result <= 6 and (result == 0) == marks.is_empty()

  Int(marks.has(1))
    + Int(marks.has(2))
    + Int(marks.has(3))
    + Int(marks.has(4))
    + Int(marks.has(5))
    + Int(marks.has(6))
}

proof fn fewer_marks(fewer: [Height], more: [Height], gone: Height) {
  require more.has(gone) and not fewer.has(gone) and every height in fewer { more.has(height) }
  claim mark_count(fewer) < mark_count(more)
}

// The most steps that a cell could still take.
spec fn steps_left(attempt: Attempt, cell: Cell) -> Int {
  require cell < attempt.leaves.size
  claim 0 <= result <= 9

  (marks, right) = (attempt.marks[cell], attempt.puzzle.answer[cell])
  if attempt.leaves[cell] is some(height) {
    if height == right { 0 } else { 9 }
  } else if marks.is_empty() {
    7
  } else if marks.has(right) {
    mark_count(marks)
  } else {
    8
  }
}
