// Plants and helpers that several files' tests share.
import ./attempt { Attempt }
import ./findings { findings, is_solved }
import ./plants { Plant }
import ./puzzle { Puzzle, from_picture }
import ./routes { tallest }

pub fn pictured(picture: Str) -> Puzzle {
  from_picture(picture) else panic("the picture is a plant")
}

// A pool stands at level 3 in the heart and cell 1, and spills by cells 4 and 14. Cell 4 has a dry
// mark. The supplies are 2 for the heart; 1, 3 and 5 for the inner ring; and 2, 4 and 4 for the
// rim.
pub fn pond() -> Puzzle {
  picture = """
        5!  4   4
      6!  5   1?  5!
    5!  4!  2?  4!  6!
      5!  3?  5!  4!
        2   6!  5!
    """
  pictured(picture)
}

// Each move is a cell and a height. The pond's heart isn't rooted, so it's bare until it's given.
pub fn pond_with(moves: [(Int, Int)]) -> Attempt { with_leaves(pond(), moves) }

pub fn trail_plant(number: Int, moves: [(Int, Int)] = []) -> Attempt {
  with_leaves(Plant.on_trail(number).puzzle(), moves)
}

fn with_leaves(puzzle: Puzzle, moves: [(Int, Int)]) -> Attempt {
  var attempt = Attempt(puzzle)
  for (cell, height) in moves { attempt.place(cell, height) }
  attempt
}

// Counts the ways to finish an attempt that meet its clues, by trying them all. It gives up on an
// attempt that leaks, which is proved to be safe.
pub fn count_answers(attempt: Attempt) -> Int {
  if findings(attempt).any(found => found?.outcome() == :leaks) { return 0 }
  cell = attempt.leaves.find_where(leaf => leaf is none) else return Int(is_solved(attempt))
  var count = 0
  for height in 1..=tallest {
    var next = attempt
    next.place(cell, height) catch _ { continue }
    count += count_answers(next)
  }

  count
}
