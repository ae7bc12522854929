import ./rules/findings { findings }
import ./rules/plants { whole_trail }

// Places these heights in turn, wherever the supply allows.
fn partly_filled(take attempt: Attempt, moves: [(u8, Height)]) -> Attempt {
  cells = attempt.puzzle.rosette.cells()
  for (at, height) in moves {
    attempt.place(cells[at % cells.size], height) catch _ {}
  }

  attempt
}

const trail_puzzles = whole_trail().map(plant => plant.puzzle())

test "no hint names a number above 6" (moves: List<(u8, Height)>) {
  for puzzle in trail_puzzles {
    attempt = partly_filled(Attempt(puzzle), moves)
    found = findings(attempt)
    for cell in puzzle.clue_cells() {
      sentence = hint(attempt, cell, found[cell]?.escape).sentence
      numbers =
        sentence.replace(",", "").replace(".", "").words().list().filter_map(word => word.to_int())
      expect numbers.all(number => number <= 6)
    }
  }
}
