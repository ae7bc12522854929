// A second opinion on the large plants, which have too many arrangements for `count_answers`. This
// search goes by what the player sees, and shares nothing with the solver, its proof or water.stet.
import ./attempt { Attempt }
import ./nursery
import ./record
import ./rosette { Cell, ring_of }
import ./samples { count_answers, pictured }

test "a search finds just one answer to each plant on record, which includes the whole trail" {
  for entry in record.entries() {
    expect (entry.name, search_for_answers(pictured(entry.picture))) == (entry.name, 1)
  }
}

test "a search finds just one answer to a large wild plant" {
  set_time_limit(120s)
  expect search_for_answers(nursery.grow(:large, 20270201 + each(0..12))) == 1
}

test "the search finds as many answers as trying every arrangement does, once a clue is gone" {
  var most = 0
  for seed in 0..6 {
    whole = nursery.grow(:medium, seed)
    for cell in whole.clue_cells() {
      var puzzle = whole
      puzzle.remove_clue(cell)
      count = search_for_answers(puzzle)
      expect count == count_answers(Attempt(puzzle))
      most = max(most, count)
    }
  }

  expect most > 1
}

type Search {
  clues: List<Int?>,
  neighbors: List<List<Cell>>,
  leaves: List<Int?>,
  // Each ring's spare leaves, from the lowest.
  supplies: List<List<Height>>,
}

fn search_for_answers(puzzle: Puzzle) -> Int {
  cells = puzzle.rosette.cells()
  var search = Search {
    clues: puzzle.clues,
    neighbors: cells.map(cell => puzzle.rosette.neighbors(cell)),
    leaves: Attempt(puzzle).leaves.map(leaf => leaf.map(height => Int(height))),
    supplies: List.filled_by(4, ring => puzzle.supply(ring)),
  }

  // Mistakes show soonest at the clues, and then beside them.
  bare = cells
    .filter(cell => not puzzle.is_rooted[cell])
    .sorted_by(
      cell => (
        puzzle.clues[cell] is none,
        -search.neighbors[cell].count(other => puzzle.clues[other] is not none),
      )
    )
  search.count(bare)
}

fn Search.count(edit self, bare: [Cell]) -> Int {
  if not @could_meet_clues() { return 0 }
  cell = bare.first() else return 1
  supply = copy @supplies[ring_of(cell)]
  var count = 0
  for at, height in supply {
    if at > 0 and supply[at - 1] == height { continue }
    @leaves[cell] = Int(height)
    _ = @supplies[ring_of(cell)].remove(at)
    count += @count(bare[1..])
    @supplies[ring_of(cell)].insert(at, height)
  }

  @leaves[cell] = none
  count
}

// A taller leaf never lowers a level. So each clue has to lie between what the lowest spare leaves
// would give it and what the tallest would.
fn Search.could_meet_clues(self) -> Bool {
  lowest = @levels(supply => supply.first())
  highest = @levels(supply => supply.last())
  for cell, clue in @clues {
    depth = clue else continue
    level = depth + (@leaves[cell] else continue)
    if lowest[cell] > level { return false }
    if depth > 0 and @neighbors[cell].any(other => highest[other] < level) { return false }
  }

  true
}

// Drains a brimful plant, in which each clue's water is frozen at the depth that it needs.
fn Search.levels(self, choose: fn([Height]) -> Height?) -> List<Int> {
  floors = List.filled_by(@leaves.size, cell => {
    height = @leaves[cell] else choose(@supplies[ring_of(cell)]) else panic("there's a spare leaf")
    height + (@clues[cell] else 0)
  })

  var levels = List.filled(floors.size, 99), has_moved = true
  while has_moved {
    has_moved = false
    for cell, around in reverse @neighbors {
      var outside = if around.size < 6 { 0 } else { 99 }
      for other in around { outside = min(outside, levels[other]) }
      level = max(floors[cell], outside)
      if level < levels[cell] { (levels[cell], has_moved) = (level, true) }
    }
  }

  levels
}
