// Solves a puzzle as a person would, by crossing out what can't be and never by guessing. A puzzle
// that can be finished this way has just one answer.
import ./answers { has_one_answer, is_answer }
import ./puzzle { Puzzle }
import ./rosette { Cell, Rosette }
import ./routes { Height, tallest }

part soundness

// Something that a cell might turn out to be.
pub data Option { height: Height, level: Height }

type Notes { puzzle: Puzzle, neighbors: List<List<Cell>>, options: List<List<Option>> }
  claim lists_neighbors(@puzzle.rosette, @neighbors)
  // Nothing that's true of an answer is ever crossed out.
  claim is_sound(@puzzle, @options)

// The heights that each cell could still have, once no more can be crossed out.
pub fn possible_heights(puzzle: Puzzle) -> List<List<Height>> {
  claim result.size == puzzle.rosette.cell_count
  claim every leaves: List<Height?> {
    if is_answer(puzzle, leaves) {
      every cell, leaf in leaves { leaf is some(height) and result[cell].has(height) }
    }
  }

  var notes = Notes(puzzle)
  loop {
    before = notes.size()
    notes.match_neighbors()
    notes.count_supplies()
    if notes.size() == before { notes.keep_ways_out() }
    if notes.size() == before { break }
  }

  proof notes_allow(puzzle, notes.options)
  notes.options.map(options => Set.of(options.map(option => option.height)).keys())
}

pub fn is_deducible(puzzle: Puzzle) -> Bool {
  claim if result { has_one_answer(puzzle) }

  possible_heights(puzzle).all(heights => heights.size == 1)
}

fn Notes.new(puzzle: Puzzle) -> Notes {
  claim identical(result.puzzle, puzzle)

  rosette = puzzle.rosette
  Notes {
    puzzle,
    neighbors: rosette.cells().map(cell => rosette.neighbors(cell)),
    options: rosette.cells().map(cell => first_options(puzzle, cell)),
  }
}

fn first_options(puzzle: Puzzle, cell: Cell) -> List<Option> {
  require cell < puzzle.rosette.cell_count
  claim every option: Option {
    if looks_right(puzzle, cell, option) { result.has(option) }
  }

  depth = if puzzle.rosette.is_on_rim(cell) { some(0) } else { puzzle.clues[cell] }
  var options = List<Option>()
  for height in 1..=tallest {
    if puzzle.is_rooted[cell] and height != puzzle.answer[cell] { continue }
    for level in height..=tallest {
      if depth is none or depth == level - height { options.push(Option { height, level }) }
    }
  }

  options
}

fn Notes.size(self) -> Int { @options.sum(options => options.size) }

// Water can't stand above whatever is next to it, or it would run off that way.
fn would_spill(from: Option, onto: Option) -> Bool {
  from.level > from.height and from.level > onto.level
}

fn Notes.match_neighbors(edit self) {
  claim identical(@puzzle, old @puzzle)

  for cell, neighbors in @neighbors {
    for neighbor in neighbors {
      theirs = @options[neighbor]
      proof neighbors_agree(@puzzle, @options, cell, neighbor)
      @options[cell] = @options[cell].filter(mine => {
        theirs.any(other => not would_spill(mine, other) and not would_spill(other, mine))
      })
    }
  }
}

// If some cells of a ring need all its leaves in a range of heights, the other cells get none of
// those. And if there are only just enough cells that could take those leaves, they all do.
fn Notes.count_supplies(edit self) {
  claim identical(@puzzle, old @puzzle)

  for ring in 0..=@puzzle.rosette.rim {
    cells = @puzzle.rosette.cells_of(ring)
    for low in 1..=tallest {
      for high in low..=tallest {
        proof has_as_many(@puzzle, ring, low, high)
        @share_out(cells, low, high, cells.count(cell => low <= @puzzle.answer[cell] <= high))
      }
    }
  }
}

fn Notes.share_out(edit self, cells: [Cell], low: Int, high: Int, supply: Int) {
  proved require every cell in cells { cell < @options.size }
  proved require always_has(@puzzle, cells, low, high, supply)
  claim identical(@puzzle, old @puzzle)

  needy = cells.filter(cell => @options[cell].all(option => low <= option.height <= high))
  able = cells.filter(cell => @options[cell].any(option => low <= option.height <= high))
  if needy.size == able.size { return }
  proof shares_rightly(@puzzle, @options, cells, low, high, supply, needy, able)
  for cell in able {
    invariant is_sound(@puzzle, @options)

    if able.size == supply {
      @options[cell].retain(option => low <= option.height <= high)
    } else if needy.size == supply and not needy.has(cell) {
      @options[cell].retain(option => not (low <= option.height <= high))
    }
  }
}

// Water stands at a level only if it has a way out at that level. So a cell with no such way is
// higher, and a cell that's the only way out for another is no higher.
fn Notes.keep_ways_out(edit self) {
  claim identical(@puzzle, old @puzzle)

  for level in 1..tallest {
    var is_open = @options.map(options => options.any(option => option.level <= level))
    must_drain =
      @puzzle.rosette.cells().filter(cell => @options[cell].all(option => option.level <= level))
    drains = @reach_from_rim(is_open)
    spec open_cells = is_open
    proof low_cells_drain(@puzzle, level, is_open, drains)
    prove every truth: List<Option> {
      if fits(@puzzle, truth) {
        covers(is_open, truth, level) and stays_below(truth, must_drain, level)
      }
    }

    for cell in @puzzle.rosette.cells() {
      invariant is_sound(@puzzle, @options)
      invariant is_open == open_cells

      if not drains[cell] {
        @options[cell].retain(option => option.level > level)
      } else if not must_drain.has(cell) {
        is_open[cell] = false
        drains_without = @reach_from_rim(is_open)
        proof low_cells_drain(@puzzle, level, is_open, drains_without)
        is_open[cell] = true
        if must_drain.any(other => not drains_without[other]) {
          @options[cell].retain(option => option.level <= level)
        }
      }
    }
  }
}

// Which cells are joined to the rim by open ones.
fn Notes.reach_from_rim(self, is_open: [Bool]) -> List<Bool> {
  require is_open.size == @puzzle.rosette.cell_count
  claim has_spread(@puzzle.rosette, is_open, result)
  claim every cell, drains in result {
    if drains { is_open[cell] }
  }

  var is_reached = List.filled(is_open.size, false)
  var waiting = @puzzle.rosette.cells_of(@puzzle.rosette.rim)
  while waiting.pop() is some(cell) {
    invariant is_spreading(@puzzle.rosette, is_open, is_reached, waiting)

    if is_reached[cell] or not is_open[cell] { continue }
    is_reached[cell] = true
    waiting.extend(@neighbors[cell])
  }

  is_reached
}
