// Which step to show, and the move that makes it.
import ./advice { advise }
import ./attempt { Attempt }
import ./outlook { Outlook }
import ./reasons { Deduction }
import ./rosette { Cell }
import ./routes { Height }
import ./search { chains, single_reason }

pub type Step =
  | wrong_leaf(Cell)
  | wrong_marks(Cell)
  | last_height(Cell, Height)
  | deduced(Deduction)
  | rain

// Mistakes come first, since a deduction takes the leaves and marks on trust. Only they are found
// by looking at the answer.
pub fn next_step(attempt: Attempt, selected: Cell?) -> Step {
  advice = advise(attempt, selected) else return :rain
  if advice is :take_back(cell) { return :wrong_leaf(cell) }
  cells = attempt.puzzle.rosette.cells().sorted_by(cell => cell != selected)
  if cells.first_where(cell => has_wrong_marks(attempt, cell)) is some(cell) {
    return :wrong_marks(cell)
  }

  deduce(Outlook(attempt), selected) else panic("every plant can be finished without guessing")
}

fn has_wrong_marks(attempt: Attempt, cell: Cell) -> Bool {
  marks = attempt.visible_marks(cell)
  not marks.is_empty() and not marks.has(attempt.puzzle.answer[cell])
}

fn deduce(outlook: Outlook, selected: Cell?) -> Step? {
  bare = outlook.bare_cells()
  if selected is some(cell) and bare.has(cell) {
    if outlook.choices[cell] is [height] { return :last_height(cell, height) }
    if single_reason(outlook, cell) is some(deduction) { return :deduced(deduction) }
  }

  for cell in bare {
    if outlook.choices[cell] is [height] { return :last_height(cell, height) }
  }

  singles = bare.filter_map(cell => single_reason(outlook, cell))
  found = if singles.is_empty() { chains(outlook) } else { singles }
  :deduced(try found.min_by(it => (it.links.size, it.remaining.size, it.grounds().size)))
}

pub fn Step.cell(self) -> Cell? {
  match self {
    :wrong_leaf(cell) | :wrong_marks(cell) | :last_height(cell, _) => cell
    :deduced(deduction) => deduction.cell
    :rain => none
  }
}

// The other cells that its reason rests on.
pub fn Step.grounds(self) -> List<Cell> {
  if self is :deduced(deduction) { deduction.grounds() } else { [] }
}

// The leaf that the step places, if it places one.
pub fn Step.leaf(self) -> Height? {
  if self is :last_height(_, height) { return height }
  if self is :deduced(deduction) and deduction.remaining is [height] { height } else { none }
}

pub fn Step.make(self, edit attempt: Attempt) {
  cell = @cell() else return
  if @leaf() is some(height) {
    attempt.place(cell, height)
  } else if self is :deduced(deduction) {
    attempt.set_marks(cell, deduction.remaining)
  } else {
    attempt.take_back(cell)
  }
}
