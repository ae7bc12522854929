// A puzzle is a whole plant, of which the player is shown only some leaves and some depths.
import ./rosette { Cell, Ring, Rosette, ring_of, spot_of }
import ./routes { Height, is_level }
import ./tally { loose_tally }
import ./water

pub type Puzzle {
  pub readonly rosette: Rosette,
  pub readonly answer: List<Height>,
  // A rooted leaf is in place from the start, and can't be moved.
  pub readonly is_rooted: List<Bool>,
  // The depth that's wanted in each cell. It's 0 for a dry mark, and more for a tadpole.
  pub readonly clues: List<Int?>,
}
  claim @answer.size == @is_rooted.size == @clues.size == @rosette.cell_count
  // Every puzzle can be solved, since its answer meets all its clues.
  claim every cell, clue in @clues {
    if clue is some(depth) {
      depth >= 0 and is_level(@rosette, all_grown(@answer), cell, @answer[cell] + depth)
    }
  }

pub fn all_grown(heights: [Height]) -> List<Height?> { heights.map(height => some(height)) }

// A puzzle with no rooted leaves, and a clue in every cell inside the rim. The rim is always dry.
pub fn Puzzle.new(rosette: Rosette, take answer: List<Height>) -> Puzzle {
  require answer.size == rosette.cell_count

  depths = water.depths(rosette, all_grown(answer))
  clues =
    rosette.cells().map(cell => if rosette.is_on_rim(cell) { none } else { some(depths[cell]) })
  Puzzle { rosette, answer, is_rooted: List.filled(rosette.cell_count, false), clues }
}

pub fn Puzzle.set_rooted(edit self, cell: Cell, is_rooted: Bool) { @is_rooted[cell] = is_rooted }

pub fn Puzzle.remove_clue(edit self, cell: Cell) { @clues[cell] = none }

pub fn Puzzle.clue_cells(self) -> List<Cell> {
  @rosette.reading_order().filter(cell => @clues[cell] is not none)
}

pub fn Puzzle.tadpole_count(self) -> Int { @clues.count(clue => clue is some(depth) and depth > 0) }

// How many leaves of this height the ring's supply starts with.
pub spec fn Puzzle.given(self, ring: Ring, height: Height) -> Int {
  loose_tally(all_grown(@answer), @is_rooted, ring, height)
}

// The leaves that the player is given for a ring, from the lowest.
pub fn Puzzle.supply(self, ring: Ring) -> List<Height> {
  claim every height: Height {
    result.count(leaf => leaf == height) == range_list(0, @answer.size)
      .count(cell => ring_of(cell) == ring and not @is_rooted[cell] and @answer[cell] == height)
  }

  claim every at in 1..result.size { result[at - 1] <= result[at] }

  @rosette.cells_of(ring).filter(cell => not @is_rooted[cell]).map(cell => @answer[cell]).sorted()
}

// Reads a picture of the answer, with a word for each cell. A word is a height, followed by ! if
// the leaf is rooted and by ? if the cell has a clue, whose depth is worked out here.
pub fn from_picture(picture: Str) -> Puzzle? {
  words = picture.words().list()
  rosette = try Rosette.all.first_where(rosette => rosette.cell_count == words.size)
  order = rosette.reading_order()
  var answer = List.filled(words.size, Height(1))
  for at, word in words { answer[order[at]] = try Height.of(try word[0].to_digit(10)) }

  var puzzle = Puzzle(rosette, answer)
  for at, word in words {
    puzzle.set_rooted(order[at], word.has('!'))
    if not word.has('?') { puzzle.remove_clue(order[at]) }
  }

  puzzle
}
