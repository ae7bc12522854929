// What a player can see of an attempt. Deductions are made from this, so they can't go by the
// answer.
import ./attempt { Attempt, Stack }
import ./answers { is_answer }
import ./deduction {
  Option, fits, has_ways_out, is_at_rest, is_noted, is_rain_on, lists_neighbors, rain_fits,
}
import ./puzzle { all_grown }
import ./tally { changes_by_one, fewer_leaves_count_less, tally }
import ./rosette { Cell, Ring, Rosette, ring_of }
import ./routes { Height, all_heights, tallest }

pub type Outlook {
  pub readonly rosette: Rosette,
  pub readonly neighbors: List<List<Cell>>,
  // The depth that each cell needs, where that's known. The rim is always dry.
  pub readonly depths: List<Int?>,
  pub readonly leaves: List<Height?>,
  // A cell's leaf, or else its marks, or else the heights that its ring has left.
  pub readonly choices: List<List<Height>>,
  spares: List<List<Int>>,
}
  claim lists_neighbors(@rosette, @neighbors)
  claim @depths.size == @leaves.size == @choices.size == @rosette.cell_count
  claim @spares.size == 4 and every counts in @spares { counts.size == tallest }

// The arrangement has each leaf that's placed, and one of the marks in each bare cell that has any.
pub spec fn goes_on_from(attempt: Attempt, leaves: [Height?]) -> Bool {
  leaves.size == attempt.leaves.size and every cell, leaf in attempt.leaves {
    if leaf is not none {
      leaves[cell] == leaf
    } else {
      attempt.marks[cell].is_empty()
        or (leaves[cell] is some(height) and attempt.marks[cell].has(height))
    }
  }
}

// Nothing on show is against this `truth`, which has a height and a level for each cell.
pub spec fn Outlook.admits(self, truth: [Option]) -> Bool {
  truth.size == @rosette.cell_count
    and (every cell, option in truth { @could_be(cell, option) })
    and is_at_rest(truth)
    and has_ways_out(@rosette, truth)
    and every ring: Ring, height: Height {
      @still_to_place(truth, ring, height) == @spare(ring, height)
    }
}

spec fn Outlook.could_be(self, cell: Cell, option: Option) -> Bool {
  require cell < @rosette.cell_count

  @choices[cell].has(option.height)
    and option.height <= option.level
    and (if @depths[cell] is some(depth) { option.level == option.height + depth })
}

pub spec fn Outlook.still_to_place(self, truth: [Option], ring: Ring, height: Height) -> Int {
  require truth.size == @rosette.cell_count

  range_list(0, truth.size)
    .count(cell => ring_of(cell) == ring and @leaves[cell] is none and truth[cell].height == height)
}

proof fn counts_itself(outlook: Outlook, truth: [Option], cell: Cell) {
  require cell < truth.size == outlook.rosette.cell_count and outlook.leaves[cell] is none
  claim outlook.still_to_place(truth, ring_of(cell), truth[cell].height) > 0

  prove range_list(0, truth.size)[cell] == cell
}

// It's a true picture of the attempt.
pub spec fn Outlook.shows(self, attempt: Attempt) -> Bool {
  @rosette == attempt.puzzle.rosette
    and @leaves == attempt.leaves
    and (every ring: Ring, height: Height { @spare(ring, height) == attempt.spare(ring, height) })
    and every cell in 0..@leaves.size {
      @depths[cell] == (if @rosette.is_on_rim(cell) { some(0) } else { attempt.puzzle.clues[cell] })
        and every height: Height {
          @choices[cell].has(height) == is_choice(attempt, cell, height)
        }
    }
}

pub spec fn is_choice(attempt: Attempt, cell: Cell, height: Height) -> Bool {
  require cell < attempt.leaves.size

  if attempt.leaves[cell] is not none {
    attempt.leaves[cell] == height
  } else if attempt.marks[cell].is_empty() {
    attempt.spare(ring_of(cell), height) > 0
  } else {
    attempt.marks[cell].has(height)
  }
}

// The rain on any answer that goes on from the attempt is admitted.
pub proof fn admits_each_answer(
  outlook: Outlook,
  attempt: Attempt,
  leaves: [Height?],
  truth: [Option],
) {
  require outlook.shows(attempt)
    and is_answer(attempt.puzzle, leaves)
    and goes_on_from(attempt, leaves)
  require is_rain_on(attempt.puzzle.rosette, leaves, truth)
  claim outlook.admits(truth)

  rain_fits(attempt.puzzle, leaves, truth)
  prove every cell, option in truth { is_choice(attempt, cell, option.height) } by {
    if attempt.leaves[cell] is none {
      fewer_leaves_count_less(attempt.leaves.with_item_at(cell, option.height), leaves)
      changes_by_one(attempt.leaves, cell, option.height)
    }
  }

  prove every cell, option in truth { outlook.could_be(cell, option) }
  prove every ring: Ring, height: Height {
    outlook.still_to_place(truth, ring, height)
      == tally(leaves, ring, height) - tally(attempt.leaves, ring, height)
  }

  prove every ring: Ring, height: Height {
    outlook.still_to_place(truth, ring, height) == attempt.spare(ring, height)
  }
}

pub fn Outlook.new(attempt: Attempt) -> Outlook {
  claim result.shows(attempt)

  rosette = attempt.puzzle.rosette
  Outlook {
    rosette,
    neighbors: rosette.cells().map(cell => rosette.neighbors(cell)),
    depths: rosette.cells()
      .map(cell => if rosette.is_on_rim(cell) { some(0) } else { attempt.puzzle.clues[cell] }),
    leaves: attempt.leaves,
    choices: rosette.cells().map(cell => choices_of(attempt, cell)),
    spares: List.filled_by(
      4,
      ring => List.filled_by(tallest, below => attempt.spare(ring, below + 1)),
    ),
  }
}

fn choices_of(attempt: Attempt, cell: Cell) -> List<Height> {
  require cell < attempt.leaves.size
  claim every height: Height { result.has(height) == is_choice(attempt, cell, height) }

  if attempt.leaves[cell] is some(height) { return [height] }
  if not attempt.marks[cell].is_empty() { return attempt.marks[cell] }
  all_heights.filter(height => attempt.spare(ring_of(cell), height) > 0)
}

pub fn Outlook.spare(self, ring: Ring, height: Height) -> Int { @spares[ring][height - 1] }

pub fn Outlook.bare_cells(self) -> List<Cell> {
  @rosette.cells().filter(cell => @leaves[cell] is none)
}

// A cell's choices, without any marked height that its ring has run out of.
pub fn Outlook.heights(self, cell: Cell) -> List<Height> {
  require cell < @rosette.cell_count
  claim every truth: List<Option> {
    if @admits(truth) { result.has(truth[cell].height) }
  } by {
    if @admits(truth) and @leaves[cell] is none { counts_itself(self, truth, cell) }
  }

  @choices[cell].filter(height => @leaves[cell] is not none or @spare(ring_of(cell), height) > 0)
}

// Where the water could stand on a leaf of this height. A tadpole may ask for more than any plant
// holds.
pub fn Outlook.levels(self, cell: Cell, height: Height) -> List<Int> {
  require cell < @rosette.cell_count
  claim every truth: List<Option> {
    if @admits(truth) and truth[cell].height == height { result.has(truth[cell].level) }
  }

  if @depths[cell] is some(depth) { return [height + depth] }
  all_heights.filter(level => level >= height).map(level => Int(level))
}

// All that each cell might turn out to be, going by that cell alone.
pub fn Outlook.options(self) -> List<List<Option>> {
  claim result.size == @rosette.cell_count
  claim every truth: List<Option> {
    if @admits(truth) { is_noted(result, truth) }
  }

  @rosette.cells().map(cell => @options_of(cell))
}

fn Outlook.options_of(self, cell: Cell) -> List<Option> {
  require cell < @rosette.cell_count
  claim every truth: List<Option> {
    if @admits(truth) { result.has(truth[cell]) }
  }

  options_on(@heights(cell), @depths[cell])
}

fn options_on(heights: [Height], depth: Int?) -> List<Option> {
  claim every option: Option {
    if heights.has(option.height)
        and option.height <= option.level
        and (depth is none or depth == option.level - option.height) {
      result.has(option)
    }
  }

  var options = List<Option>()
  for height in 1..=tallest {
    if not heights.has(height) { continue }
    for level in height..=tallest {
      if depth is none or depth == level - height { options.push(Option { height, level }) }
    }
  }

  options
}
