import ./attempt { Attempt }
import ./plants { Plant }

fn trail_plant(number: Int, moves: [(Int, Int)] = []) -> Attempt {
  var attempt = Attempt(Plant.on_trail(number).puzzle())
  for (cell, height) in moves { attempt.place(cell, height) }
  attempt
}

// What's ruled out, and the other cells that the reason goes by.
fn summary(attempt: Attempt, cell: Cell) -> (List<Height>, List<Cell>) {
  found = single_reason(Outlook(attempt), cell) else return ([], [])
  (found.ruled_out, found.grounds().sorted())
}

test "a leaf on the rim has to hold the pool beside it" {
  expect summary(trail_plant(2), each(7, 9)) == ([1], [1])
  expect summary(trail_plant(2), 16) == ([], [])
}

test "of several reasons, the one that rules out most is found" {
  expect summary(trail_plant(3), 1) == ([1, 3, 5], [0])
}

test "a cell becomes the only way out once the others are closed" {
  var attempt = trail_plant(4)
  expect summary(attempt, 4) == ([1], [0])
  attempt = trail_plant(4, moves: [(1, 1), (7, 4), (8, 4), (14, 2)])
  expect summary(attempt, 4) == ([5], [0, 2, 3, 5, 7, 8, 9, 17, 18])
}

test "a cell with no clue can't be a gap between a pool and a lower way out" {
  expect summary(trail_plant(3), 5) == ([1, 2, 3], [0, 16])
}

test "marks count toward the supply, and one that has run out is ruled out" {
  var attempt = trail_plant(4)
  for cell in [7, 8] { attempt.toggle_mark(cell, 4) }
  expect summary(attempt, 14) == ([4], [7, 8])
  attempt = trail_plant(4, moves: [(1, 1)])
  for height in [1, 5] { attempt.toggle_mark(6, height) }
  expect summary(attempt, 6) == ([1], [])
}

// Single reasons alone can't finish this plant.
test "a chain has only the links that it needs" {
  var attempt = Attempt(Plant.wild(:large, 214).puzzle())
  while attempt.puzzle.rosette.cells().filter_map(cell => narrowing(attempt, cell)) is [first, ..] {
    attempt.set_marks(first.cell, first.remaining)
  }

  found = chains(Outlook(attempt))
  expect not found.is_empty()
  for deduction in found {
    expect deduction.links.size == 2
    expect not deduction.ruled_out.has(attempt.puzzle.answer[deduction.cell])
  }
}

fn narrowing(attempt: Attempt, cell: Cell) -> Deduction? {
  if attempt.leaves[cell] is none { single_reason(Outlook(attempt), cell) } else { none }
}
