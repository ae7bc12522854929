import ./samples { pictured, pond_with }

fn outcomes(attempt: Attempt) -> List<Outcome?> {
  attempt.puzzle.clue_cells().map(cell => findings(attempt)[cell].map(found => found.outcome()))
}

test "the answer meets every clue" {
  attempt = pond_with([(0, 2), (1, 1), (4, 3), (6, 5), (7, 4), (8, 4), (14, 2)])
  expect outcomes(attempt) == [:met, :met, :met]
  expect is_solved(attempt)
}

test "a low leaf on the rim is a leak, even before the plant is finished" {
  attempt = pond_with([(1, 1), (8, 2)])
  expect outcomes(attempt) == [:leaks, none, none]
  expect findings(attempt)[1]?.escape == Escape { route: [1, 8], barrier: 2 }
  expect not is_solved(attempt)
}

test "with no low way out, the pool is too deep and the dry mark is under water" {
  attempt = pond_with([(0, 2), (1, 1), (4, 3), (14, 4)])
  expect outcomes(attempt) == [:too_deep, :too_deep, :too_deep]
}

test "a complete attempt that misses a clue isn't solved" {
  attempt = pond_with([(0, 2), (1, 1), (4, 5), (6, 3), (7, 4), (8, 4), (14, 2)])
  expect attempt.is_complete() and not is_solved(attempt)
}

test "an arrangement other than the answer wins if it meets the clues" {
  var attempt = Attempt(pictured("3 4 5! 1!? 5! 5! 5!"))
  attempt.place(6, 4)
  attempt.place(1, 3)
  expect is_solved(attempt)
}
