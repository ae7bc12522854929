// Solves a puzzle as a person would, by crossing out what can't be and never by guessing. A puzzle
// that can be finished this way has just one answer.
import ./puzzle { Puzzle }
import ./rosette { Cell, Rosette }
import ./routes { Height, tallest }

// Something that a cell might turn out to be.
data Option { height: Height, level: Height }

type Notes { rosette: Rosette, neighbors: List<List<Cell>>, options: List<List<Option>> }

// The heights that each cell could still have, once no more can be crossed out.
pub fn possible_heights(puzzle: Puzzle) -> List<List<Height>> {
  var notes = Notes(puzzle)
  loop {
    before = notes.size()
    notes.match_neighbors()
    notes.count_supplies(puzzle)
    if notes.size() == before { notes.keep_ways_out() }
    if notes.size() == before { break }
  }

  notes.options.map(options => Set.of(options.map(option => option.height)).keys())
}

pub fn is_deducible(puzzle: Puzzle) -> Bool {
  possible_heights(puzzle).all(heights => heights.size == 1)
}

fn Notes.new(puzzle: Puzzle) -> Notes {
  rosette = puzzle.rosette
  Notes {
    rosette,
    neighbors: rosette.cells().map(cell => rosette.neighbors(cell)),
    options: rosette.cells().map(cell => first_options(puzzle, cell)),
  }
}

fn first_options(puzzle: Puzzle, cell: Cell) -> List<Option> {
  depth = if puzzle.rosette.is_on_rim(cell) { some(0) } else { puzzle.clues[cell] }
  var options = List<Option>()
  for height in 1..=tallest {
    if puzzle.is_rooted[cell] and height != puzzle.answer[cell] { continue }
    for level in height..=tallest {
      if depth is none or depth == level - height { options.push(Option { height, level }) }
    }
  }

  options
}

fn Notes.size(self) -> Int { @options.sum(options => options.size) }

// Water can't stand above whatever is next to it, or it would run off that way.
fn would_spill(from: Option, onto: Option) -> Bool {
  from.level > from.height and from.level > onto.level
}

fn Notes.match_neighbors(edit self) {
  for cell, neighbors in @neighbors {
    for neighbor in neighbors {
      theirs = @options[neighbor]
      @options[cell] = @options[cell].filter(mine => {
        theirs.any(other => not would_spill(mine, other) and not would_spill(other, mine))
      })
    }
  }
}

// If some cells of a ring need all its leaves in a range of heights, the other cells get none of
// those. And if there are only just enough cells that could take those leaves, they all do.
fn Notes.count_supplies(edit self, puzzle: Puzzle) {
  for ring in 0..=@rosette.rim {
    cells = @rosette.cells_of(ring)
    for low in 1..=tallest {
      for high in low..=tallest {
        @share_out(cells, low, high, cells.count(cell => low <= puzzle.answer[cell] <= high))
      }
    }
  }
}

fn Notes.share_out(edit self, cells: [Cell], low: Int, high: Int, supply: Int) {
  needy = cells.filter(cell => @options[cell].all(option => low <= option.height <= high))
  able = cells.filter(cell => @options[cell].any(option => low <= option.height <= high))
  if needy.size == able.size { return }
  for cell in able {
    if able.size == supply {
      @options[cell].retain(option => low <= option.height <= high)
    } else if needy.size == supply and not needy.has(cell) {
      @options[cell].retain(option => not (low <= option.height <= high))
    }
  }
}

// Water stands at a level only if it has a way out at that level. So a cell with no such way is
// higher, and a cell that's the only way out for another is no higher.
fn Notes.keep_ways_out(edit self) {
  for level in 1..tallest {
    var is_open = @options.map(options => options.any(option => option.level <= level))
    must_drain =
      @rosette.cells().filter(cell => @options[cell].all(option => option.level <= level))
    drains = @reach_from_rim(is_open)
    for cell in @rosette.cells() {
      if not drains[cell] {
        @options[cell].retain(option => option.level > level)
      } else if not must_drain.has(cell) {
        is_open[cell] = false
        drains_without = @reach_from_rim(is_open)
        is_open[cell] = true
        if must_drain.any(other => not drains_without[other]) {
          @options[cell].retain(option => option.level <= level)
        }
      }
    }
  }
}

// Which cells are joined to the rim by open ones.
fn Notes.reach_from_rim(self, is_open: [Bool]) -> List<Bool> {
  var is_reached = List.filled(is_open.size, false)
  var waiting = @rosette.cells_of(@rosette.rim)
  while waiting.pop() is some(cell) {
    if is_reached[cell] or not is_open[cell] { continue }
    is_reached[cell] = true
    waiting.extend(@neighbors[cell])
  }

  is_reached
}
