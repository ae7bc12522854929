// The words that the page uses for cells, and for moves that can't be made.
import ./rules/attempt { Attempt, Refusal }
import ./rules/rosette { Cell, Ring, Rosette, ring_of }

pub fn ring_name(rosette: Rosette, ring: Ring) -> Text {
  if ring == rosette.rim { return "Rim" }
  match ring {
    0 => "Heart"
    1 => "Inner ring"
    else => "Middle ring"
  }
}

// A ring's cells are numbered clockwise from the top.
pub fn cell_name(rosette: Rosette, cell: Cell) -> Text {
  ring = ring_of(cell)
  if ring == 0 { return "Heart" }
  "{ring_name(rosette, ring)} {rosette.cells_of(ring).count(other => other <= cell)}"
}

// All that the picture shows of a cell, for someone who can't see it.
pub fn describe_cell(attempt: Attempt, cell: Cell) -> Text {
  puzzle = attempt.puzzle
  leaf = if attempt.leaves[cell] is some(height) { "height {height}" } else { "bare" }
  rooted = if puzzle.is_rooted[cell] { ", rooted" } else { "" }
  clue = match puzzle.clues[cell] {
    none => ""
    some(0) => ", dry mark"
    some(depth) => ", tadpole needs depth {depth}"
  }

  "{cell_name(puzzle.rosette, cell)}: {leaf}{rooted}{clue}"
}

pub table refusal(reason: Refusal) -> Str {
  :rooted          => "That leaf is rooted, so it stays where it is."
  :none_left       => "This ring's supply has no leaf of that height left."
  :different_rings => "A leaf can only go in its own ring."
}
