// What it means for a puzzle to have one answer. Like those in routes.stet, these spec functions
// are never run.
import ./puzzle { Puzzle, all_grown }
import ./rosette { Ring }
import ./routes { Height, is_level }
import ./tally { tally }

// Every cell has a leaf, the rooted ones are in place, each ring uses exactly its supply, and the
// rain meets every clue.
pub spec fn is_answer(puzzle: Puzzle, leaves: [Height?]) -> Bool {
  leaves.size == puzzle.rosette.cell_count
    and (every leaf in leaves { leaf is not none })
    and (every cell, is_rooted in puzzle.is_rooted {
      if is_rooted { leaves[cell] == puzzle.answer[cell] }
    })
    and (every ring: Ring, height: Height {
      tally(leaves, ring, height) == tally(all_grown(puzzle.answer), ring, height)
    })
    and (every cell, clue in puzzle.clues {
      if clue is some(depth) and leaves[cell] is some(height) {
        is_level(puzzle.rosette, leaves, cell, height + depth)
      }
    })
}

// No arrangement but the puzzle's own is an answer.
pub spec fn has_one_answer(puzzle: Puzzle) -> Bool {
  every leaves: List<Height?> {
    if is_answer(puzzle, leaves) {
      every cell, height in puzzle.answer { leaves[cell] == height }
    }
  }
}

// The page offers no supply for the heart, so that has to be rooted.
pub spec fn is_playable(puzzle: Puzzle) -> Bool { has_one_answer(puzzle) and puzzle.is_rooted[0] }

pub proof fn has_an_answer(puzzle: Puzzle) { claim is_answer(puzzle, all_grown(puzzle.answer)) }
