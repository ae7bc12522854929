import ./attempt { Attempt }
import ./plants { Plant, StopNumber }
import ./samples { trail_plant }

// What's ruled out, and the other cells that the reason goes by.
fn summary(attempt: Attempt, cell: Cell) -> (List<Height>, List<Cell>) {
  found = single_reason(Outlook(attempt), cell) else return ([], [])
  (found.ruled_out, found.grounds().sorted())
}

test "a leaf on the rim has to hold the pool beside it" {
  expect summary(trail_plant(2), each(7, 9)) == ([1], [1])
  expect summary(trail_plant(2), 16) == ([], [])
}

test "of several reasons, the one that rules out most is found" {
  expect summary(trail_plant(3), 1) == ([1, 3, 5], [0])
}

test "a cell becomes the only way out once the others are closed" {
  var attempt = trail_plant(4)
  expect summary(attempt, 4) == ([1], [0])
  attempt = trail_plant(4, moves: [(1, 1), (7, 4), (8, 4), (14, 2)])
  expect summary(attempt, 4) == ([5], [0, 2, 3, 5, 7, 8, 9, 17, 18])
}

test "a cell with no clue can't be a gap between a pool and a lower way out" {
  expect summary(trail_plant(3), 5) == ([1, 2, 3], [0, 16])
}

test "marks count toward the supply, and one that has run out is ruled out" {
  var attempt = trail_plant(4)
  for cell in [7, 8] { attempt.toggle_mark(cell, 4) }
  expect summary(attempt, 14) == ([4], [7, 8])
  attempt = trail_plant(4, moves: [(1, 1)])
  for height in [1, 5] { attempt.toggle_mark(6, height) }
  expect summary(attempt, 6) == ([1], [])
}

// Single reasons alone can't finish this plant.
test "a chain has only the links that it needs" {
  var attempt = Attempt(Plant.wild(:large, 214).puzzle())
  while attempt.puzzle.rosette.cells().filter_map(cell => narrowing(attempt, cell)) is [first, ..] {
    attempt.set_marks(first.cell, first.remaining)
  }

  found = chains(Outlook(attempt))
  expect not found.is_empty()
  for deduction in found {
    expect deduction.links.size == 2
    expect not deduction.ruled_out.has(attempt.puzzle.answer[deduction.cell])
  }
}

fn narrowing(attempt: Attempt, cell: Cell) -> Deduction? {
  if attempt.leaves[cell] is none { single_reason(Outlook(attempt), cell) } else { none }
}

// A slow model of the plainest reasons. It looks only at the cell's own ring and at neighbors that
// have their leaves, and returns the most heights that one rules out.
fn most_by_plain_reasons(attempt: Attempt, cell: Cell) -> Int {
  (puzzle, ring) = (attempt.puzzle, ring_of(cell))
  depth = if puzzle.rosette.is_on_rim(cell) { some(0) } else { puzzle.clues[cell] }
  left = all_heights.filter(height => attempt.spare(ring, height) > 0)
  mine = if attempt.marks[cell].is_empty() { left } else { attempt.marks[cell] }
  var counts: List<Int> = [mine.count(height => not left.has(height))]
  for other in puzzle.rosette.neighbors(cell) {
    (some(leaf), some(needs)) = (attempt.leaves[other], depth) else continue
    theirs = if puzzle.rosette.is_on_rim(other) { 0 } else { puzzle.clues[other] else continue }
    counts.push(mine.count(height => match (needs > 0, theirs > 0) {
      (true, true) => height + needs != leaf + theirs
      (true, false) => height + needs > leaf
      (false, true) => height < leaf + theirs
      (false, false) => false
    }))
  }

  others =
    puzzle.rosette.cells_of(ring).filter(other => other != cell and attempt.leaves[other] is none)
  for bits in 1..64 {
    set = all_heights.filter(height => (bits >> (height - 1)) & 1 == 1)
    needy = others.count(
      other => not attempt.marks[other].is_empty() and attempt.marks[other].all(it => set.has(it))
    )
    if needy == set.sum(height => attempt.spare(ring, height)) {
      counts.push(mine.count(it => set.has(it)))
    }
  }

  counts.max() else 0
}

// A cell gets its right leaf, or marks that include it, or nothing.
type Progressed = placed | marked(List<Height>) | untouched

test "no plain reason rules out more at a cell than the one that's found" (
  number: StopNumber,
  cells: [Progressed; 37],
) {
  set_time_limit(120s)
  var attempt = trail_plant(number)
  puzzle = attempt.puzzle
  for cell in Outlook(attempt).bare_cells() {
    match cells[cell] {
      :placed => attempt.place(cell, puzzle.answer[cell])
      :marked(extra) => attempt.set_marks(
        cell,
        puzzle.supply(ring_of(cell)).filter(it => it == puzzle.answer[cell] or extra.has(it)),
      )
      :untouched => {}
    }
  }

  for cell in Outlook(attempt).bare_cells() {
    expect summary(attempt, cell).0.size >= most_by_plain_reasons(attempt, cell)
  }
}
