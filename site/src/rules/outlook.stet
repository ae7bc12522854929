// What a player can see of an attempt. Deductions are made from this, so they can't go by the
// answer.
import ./attempt { Attempt, Stack }
import ./deduction { Option }
import ./rosette { Cell, Ring, Rosette, ring_of }
import ./routes { Height, all_heights, tallest }

pub type Outlook {
  pub readonly rosette: Rosette,
  pub readonly neighbors: List<List<Cell>>,
  // The depth that each cell needs, where that's known. The rim is always dry.
  pub readonly depths: List<Int?>,
  pub readonly leaves: List<Height?>,
  // A cell's leaf, or else its marks, or else the heights that its ring has left.
  pub readonly choices: List<List<Height>>,
  spares: List<List<Int>>,
}

pub fn Outlook.new(attempt: Attempt) -> Outlook {
  rosette = attempt.puzzle.rosette
  Outlook {
    rosette,
    neighbors: rosette.cells().map(cell => rosette.neighbors(cell)),
    depths: rosette.cells()
      .map(cell => if rosette.is_on_rim(cell) { some(0) } else { attempt.puzzle.clues[cell] }),
    leaves: attempt.leaves,
    choices: rosette.cells().map(cell => choices_of(attempt, cell)),
    spares: List.filled_by(
      4,
      ring => List.filled_by(tallest, below => attempt.spare(ring, below + 1)),
    ),
  }
}

fn choices_of(attempt: Attempt, cell: Cell) -> List<Height> {
  if attempt.leaves[cell] is some(height) { return [height] }
  if not attempt.marks[cell].is_empty() { return attempt.marks[cell] }
  all_heights.filter(height => attempt.spare(ring_of(cell), height) > 0)
}

pub fn Outlook.spare(self, ring: Ring, height: Height) -> Int { @spares[ring][height - 1] }

pub fn Outlook.bare_cells(self) -> List<Cell> {
  @rosette.cells().filter(cell => @leaves[cell] is none)
}

// A cell's choices, without any marked height that its ring has run out of.
pub fn Outlook.heights(self, cell: Cell) -> List<Height> {
  @choices[cell].filter(height => @leaves[cell] is not none or @spare(ring_of(cell), height) > 0)
}

// Where the water could stand on a leaf of this height. A tadpole may ask for more than any plant
// holds.
pub fn Outlook.levels(self, cell: Cell, height: Height) -> List<Int> {
  if @depths[cell] is some(depth) { return [height + depth] }
  all_heights.filter(level => level >= height).map(level => Int(level))
}

// All that each cell might turn out to be, going by that cell alone.
pub fn Outlook.options(self) -> List<List<Option>> {
  @rosette.cells().map(cell => @options_of(cell))
}

fn Outlook.options_of(self, cell: Cell) -> List<Option> {
  var options = List<Option>()
  for height in @heights(cell) {
    for level in height..=tallest {
      if @depths[cell] is none or @depths[cell] == level - height {
        options.push(Option { height, level })
      }
    }
  }

  options
}
