import ./deduction { possible_heights }
import ./findings { is_solved }
import ./plants { from_name }
import ./puzzle { Puzzle }
import ./record
import ./rosette { Rosette }
import ./samples { pictured, trail_plant }

// Takes steps until it's time to rain, and returns how many of them mended a mistake.
fn finish(edit attempt: Attempt, selected: Cell? = none) -> Int {
  var mended = 0
  for _ in 0..37 * 8 {
    step = next_step(attempt, selected)
    if step is :rain { break }
    if step is :wrong_leaf(_) | :wrong_marks(_) { mended += 1 }
    step.make(edit attempt)
  }

  expect next_step(attempt, selected) is :rain and is_solved(attempt)
  mended
}

test "steps finish each plant on record, which includes the whole trail, and make no mistake" {
  set_time_limit(120s)
  for entry in record.entries() {
    var attempt = Attempt(pictured(entry.picture))
    expect (entry.name, finish(edit attempt)) == (entry.name, 0)
  }
}

// Of 24,000 wild plants, about a hundred needed a chain. These have each kind that came up.
test "steps finish the plants that need a chain" {
  set_time_limit(120s)
  name = each("large-214", "large-201", "large-1751", "large-5977", "large-8475", "medium-1876")
  var attempt = Attempt((from_name(name) else panic("it's a plant")).puzzle())
  expect finish(edit attempt) == 0
}

type Move = place(u8, Height) | mark(u8, Height) | place_right(u8) | mark_right(u8)

const pictures: List<Text> = record.entries().map(entry => entry.picture)

test "steps finish a plant from any position, and mend only the player's mistakes" (
  which: u8,
  moves: List<Move>,
  selected: Cell?,
) {
  set_time_limit(120s)
  puzzle = pictured(pictures[Int(which) % pictures.size])
  var attempt = Attempt(puzzle)
  count = puzzle.rosette.cell_count
  for move in moves {
    match move {
      :place(at, height) => attempt.place(Int(at) % count, height)
      :mark(at, height) => attempt.toggle_mark(Int(at) % count, height)
      :place_right(at) => attempt.place(Int(at) % count, puzzle.answer[Int(at) % count])
      :mark_right(at) => attempt.toggle_mark(Int(at) % count, puzzle.answer[Int(at) % count])
    } catch _ {
      continue
    }
  }

  loose = puzzle.rosette.cells().filter(cell => attempt.leaves[cell] != puzzle.answer[cell])
  mistakes = loose.count(cell => attempt.leaves[cell] is not none) + loose.count(
    cell => not attempt.marks[cell].is_empty() and not attempt.marks[cell].has(puzzle.answer[cell])
  )
  expect finish(edit attempt, selected: selected) == mistakes
}

// The nursery keeps only plants that the solver finishes, so this is why steps finish them all.
test "on any plant at all, steps cross out all that the solver does, and never the truth" (
  rosette: Rosette,
  heights: [Height; 37],
  is_rooted: [Bool; 37],
  has_clue: [Bool; 37],
) {
  set_time_limit(120s)
  var puzzle = Puzzle(rosette, heights[..rosette.cell_count])
  for cell in rosette.cells() {
    puzzle.set_rooted(cell, is_rooted[cell])
    if not has_clue[cell] { puzzle.remove_clue(cell) }
  }

  var attempt = Attempt(puzzle)
  while deduce(Outlook(attempt), none) is some(step) { step.make(edit attempt) }
  choices = Outlook(attempt).choices
  for cell, possible in possible_heights(puzzle) {
    expect choices[cell].has(heights[cell]) and choices[cell].all(height => possible.has(height))
  }
}

test "a wrong leaf comes before wrong marks, and marks under a right leaf are no mistake" {
  var attempt = trail_plant(4)
  attempt.set_marks(1, [3, 5])
  attempt.place(8, 2)
  expect next_step(attempt, 1) == :wrong_leaf(8)
  attempt.lift(8)
  expect next_step(attempt, 4) == :wrong_marks(1)
  attempt.place(1, 1)
  expect next_step(attempt, 4) is :deduced(_)
}

test "the selected cell comes first, and otherwise a step that places a leaf" {
  var attempt = trail_plant(4)
  expect next_step(attempt, 4).cell() == 4 and next_step(attempt, 4).leaf() is none
  expect next_step(attempt, each(none, 0, 14)).leaf() is not none
  attempt.set_marks(6, [5])
  attempt.set_marks(14, [2])
  expect next_step(attempt, 14) == :last_height(14, 2)
  expect next_step(attempt, 4).cell() == 4
}
