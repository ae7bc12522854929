import ./samples { pictured }

test "the pond can be worked out" {
  pond = samples.pond()
  expect is_deducible(pond)
  expect possible_heights(pond).map(heights => heights[0]) == pond.answer
}

test "leaves that could change places are left undecided" {
  puzzle = pictured("3 4 5! 1!? 5! 5! 5!")
  expect possible_heights(puzzle)[6] == [3, 4]
  expect not is_deducible(puzzle)
}

// The notes go only by what the player sees. So if they never cross out the truth, they never cross
// out any other arrangement that meets the clues.
test "the true height is never crossed out" (
  rosette: Rosette,
  heights: [Height; 37],
  is_rooted: [Bool; 37],
  has_clue: [Bool; 37],
) {
  var puzzle = Puzzle(rosette, heights[..rosette.cell_count])
  for cell in rosette.cells() {
    puzzle.set_rooted(cell, is_rooted[cell])
    if not has_clue[cell] { puzzle.remove_clue(cell) }
  }

  for cell, possible in possible_heights(puzzle) { expect possible.has(heights[cell]) }
}
