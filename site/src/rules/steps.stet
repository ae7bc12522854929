// Which step to show, and the move that makes it.
import ./advice { advise }
import ./attempt { Attempt }
import ./outlook { Outlook, goes_on_from }
import ./puzzle { all_grown }
import ./answers { is_answer }
import ./reasons { Deduction }
import ./rosette { Cell }
import ./routes { Height }
import ./search { chains, single_reason }

part step_proofs

pub type Step =
  | wrong_leaf(Cell)
  | wrong_marks(Cell)
  | last_height(Cell, Height)
  | deduced(Deduction)
  | rain

// Mistakes come first, since a deduction takes the leaves and marks on trust. Only they are found
// by looking at the answer.
pub fn next_step(attempt: Attempt, selected: Cell?) -> Step {
  claim result.suits(attempt)

  // A wrong leaf comes before all else, and wrong marks before any deduction.
  claim (result is :wrong_leaf(_))
    == any cell in 0..attempt.leaves.size { has_wrong_leaf(attempt, cell) }
  claim if result is not :wrong_leaf(_) | :wrong_marks(_) {
    goes_on_from(attempt, all_grown(attempt.puzzle.answer))
  }

  // A deduction owes nothing to the answer. It would hold for any other that fit what's on show.
  claim every leaves: List<Height?> {
    if is_answer(attempt.puzzle, leaves) and goes_on_from(attempt, leaves) {
      result.holds_for(attempt, leaves)
    }
  }

  advice = advise(attempt, selected) else return :rain
  if advice is :take_back(cell) { return :wrong_leaf(cell) }
  cells = attempt.puzzle.rosette.cells().sorted_by(cell => cell != selected)
  if cells.first_where(cell => has_wrong_marks(attempt, cell)) is some(cell) {
    return :wrong_marks(cell)
  }

  outlook = Outlook(attempt)
  step = deduce(outlook, selected) else panic("every plant can be finished without guessing")
  prove every leaves: List<Height?> {
    if is_answer(attempt.puzzle, leaves) and goes_on_from(attempt, leaves) {
      step.holds_for(attempt, leaves)
    }
  } by {
    holds_for_each_answer(step, outlook, attempt, leaves)
  }

  proof suits_the_answer(step, outlook, attempt)
  step
}

fn has_wrong_marks(attempt: Attempt, cell: Cell) -> Bool {
  marks = attempt.visible_marks(cell)
  not marks.is_empty() and not marks.has(attempt.puzzle.answer[cell])
}

fn deduce(outlook: Outlook, selected: Cell?) -> Step? {
  claim if result is some(step) { step.follows_from(outlook) }

  bare = outlook.bare_cells()
  if selected is some(cell) and bare.has(cell) {
    if outlook.choices[cell] is [height] { return :last_height(cell, height) }
    if single_reason(outlook, cell) is some(deduction) { return :deduced(deduction) }
  }

  for cell in bare {
    if outlook.choices[cell] is [height] { return :last_height(cell, height) }
  }

  singles = bare.filter_map(cell => single_reason(outlook, cell))
  found = if singles.is_empty() { chains(outlook) } else { singles }
  :deduced(try found.min_by(it => (it.links.size, it.remaining.size, it.grounds().size)))
}

pub fn Step.cell(self) -> Cell? {
  match self {
    :wrong_leaf(cell) | :wrong_marks(cell) | :last_height(cell, _) => cell
    :deduced(deduction) => deduction.cell
    :rain => none
  }
}

// The other cells that its reason rests on.
pub fn Step.grounds(self) -> List<Cell> {
  if self is :deduced(deduction) { deduction.grounds() } else { [] }
}

// The leaf that the step places, if it places one.
pub fn Step.leaf(self) -> Height? {
  if self is :last_height(_, height) { return height }
  if self is :deduced(deduction) and deduction.remaining is [height] { height } else { none }
}

pub fn Step.make(self, edit attempt: Attempt) {
  // A step is never refused, and brings its cell closer to being right. It changes no other cell.
  claim if @suits(old attempt) {
    succeeds
      and if @cell() is some(cell) { steps_left(attempt, cell) < steps_left(old attempt, cell) }
  }

  claim identical(attempt.puzzle, old attempt.puzzle)
  claim every other in 0..attempt.leaves.size {
    if @cell() != other {
      attempt.leaves[other] == (old attempt).leaves[other]
        and attempt.marks[other] == (old attempt).marks[other]
    }
  }

  cell = @cell() else return
  if @leaf() is some(height) {
    attempt.place(cell, height)
  } else if self is :deduced(deduction) {
    attempt.set_marks(cell, deduction.remaining)
    prove if @suits(old attempt) and not (old attempt).marks[cell].is_empty() {
      mark_count(attempt.marks[cell]) < mark_count((old attempt).marks[cell])
    } by {
      fewer_marks(attempt.marks[cell], (old attempt).marks[cell], deduction.ruled_out[0])
    }
  } else {
    attempt.take_back(cell)
  }
}
