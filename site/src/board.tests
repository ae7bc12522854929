import test_tabs { BrowserTab, css }
import ./playing {
  answer_to, cell, color_in, let_it_rain, open_calm, open_saved, set_leaves, set_marks,
  wait_for_paint,
}
import ./reading { are_heights_whole, labels, pencilings, verdicts }
import ./rules/plants { Plant }
import ./rules/puzzle { Puzzle, all_grown }
import ./rules/rosette { ring_of, spot_of }
import ./rules/routes { Height }
import ./rules/water

with test_tabs

fn words(picture: Str) -> List<Text> { picture.words().list().map(word => Text(word)) }

test "the canvas shows each height and each tadpole's depth, and follows the moves" {
  set_time_limit(120s)
  tab = open_calm("/?plant=4")
  expect labels(tab, :medium) == words("""
          5!    .     .
       6!    .    ./2   5!
    5!    4!   2!/1   4!   6!
       5!  ./dry  5!    4!
          .     6!    5!
    """)

  set_leaves(tab, [(1, 5), (4, 1), (6, 3), (7, 4), (7, 2), (14, 4)])
  tab.drag(cell(14), cell(8))
  expect labels(tab, :medium) == words("""
          5!    2     4
       6!    3    5/2   5!
    5!    4!   2!/1   4!   6!
       5!  1/dry  5!    4!
          .     6!    5!
    """)
}

test "the smallest plant's digits can be read" {
  expect labels(open_calm("/?plant=1"), :small) == words("6! . . 1!/2 5! 4! .")
}

test "a large plant's digits can be read in its pools, beside the ticks and over a hint's arrow" {
  set_time_limit(120s)
  tab = open_saved(:on_trail(15), answer_to(:on_trail(15)))
  let_it_rain(tab)
  tab.click(cell(1))
  expect labels(tab, :large) == words("""
                3      6      6      6
            5!     6!    2/2    2/2     6
         4!    1/1     5     1/3     1      5!
      6!   2/dry 4!/dry 4!/dry    5      5      1!
         1      6!     1     1/2    2/1     3
            5!     1    5/dry   1/2     3
                6!     4!     4!     6!
    """)
}

test "a wild plant's clues can be read before any leaf is placed, down to a depth of 4" {
  set_time_limit(120s)
  expect labels(open_calm("/?plant=large-1"), :large) == words("""
                5!     .      4!     .
            5!    ./1     5!     .      5!
         .      5!     5!    ./1     .      5!
      2!     .    ./dry   1!/1    .     ./4     .
         3!   ./dry  ./dry    6!     .      .
            4!    ./2     .     ./1     5!
                4!     4!     5!     4!
    """)
}

// A 6 with a tadpole stands in front of a 1, in the third row from the bottom.
fn open_tall_before_low() -> BrowserTab {
  inside = [3, 1, 5, 3, 1, 4, 1, 2, 2, 1, 6, 2, 2, 1, 6, 5, 2, 3, 1]
  open_saved(:wild(:large, 8), inside + [2, 6, 6, 6, 5, 5, 5, 6, 4, 5, 1, 1, 5, 4, 2, 5, 4, 4])
}

test "the mark on a tall leaf's clue doesn't hide the height of a low leaf behind it" {
  set_time_limit(120s)
  tab = open_tall_before_low()
  let_it_rain(tab)
  expect labels(tab, :large) == words("""
                4!     2      6      6
            4!     1   2!/dry  2/1     6!
         5!    3/1    1/1   1/dry    1      5!
      2   2!/dry    4!  3!/dry    5     6/3     5!
         4!     5!    1/2    3/2     2      5!
            5!    6/2    1/1    2/1     6
                1      1      5!     4!
    """)
}

test "the height of a low leaf doesn't hide the mark on a tall leaf's clue in front of it" {
  set_time_limit(120s)
  tab = open_tall_before_low()
  let_it_rain(tab)
  expect verdicts(tab, :large).filter(word => word != "") == words("""
    tick  cross
    cross tick  cross
    tick  tick  cross
    cross cross
    cross cross cross
    """)
}

// Each ring's tallest loose leaves go in every other row, so that they stand before its lowest.
fn ridged(puzzle: Puzzle, parity: Int) -> List<Height> {
  var heights = puzzle.answer
  for ring in 1..=puzzle.rosette.rim {
    loose = puzzle.rosette.cells_of(ring).filter(number => not puzzle.is_rooted[number])
    for at, number in loose.sorted_by(number => spot_of(number).row.floor_mod(2) == parity) {
      heights[number] = puzzle.supply(ring)[at]
    }
  }

  heights
}

test "however tall and low leaves are mixed, every height and every verdict shows whole" {
  set_time_limit(120s)
  plant = each(Plant.on_trail(1), Plant.on_trail(7), Plant.on_trail(14), Plant.wild(:large, 8))
  puzzle = plant.puzzle()
  heights = ridged(puzzle, each(0, 1))
  depths = water.depths(puzzle.rosette, all_grown(heights))
  tab = open_saved(plant, heights.map(height => Int(height)))
  let_it_rain(tab)
  tab.click(cell(0))  // A plant that's raised shows its labels only while a cell is chosen.
  expect are_heights_whole(tab, puzzle.rosette).all(is_whole => is_whole)
  seen = verdicts(tab, puzzle.rosette)
  for at, number in puzzle.rosette.reading_order() {
    expect seen[at] == match puzzle.clues[number] {
      none => ""
      some(wanted) => if wanted == depths[number] { "tick" } else { "cross" }
    }
  }
}

test "five marks can be read on a phone, with their cell's tadpole, until a leaf covers them" {
  set_time_limit(120s)
  tab = open_calm("/?plant=large-3")
  set_marks(tab, 7, [1, 2, 3, 4, 5])
  expect pencilings(tab, :large, [7], size: (375, 667)) == ["12345/2"]
  tab.press("1")
  expect pencilings(tab, :large, [7], size: (375, 667)) == [""]
}

// Every other row is bare and fully marked, and the rows in front of those have the tallest leaves.
// The picture is the same at any size, so this reads a large one, where the reader is surer.
test "marks can be read behind tall leaves, and beside each other" {
  set_time_limit(120s)
  plant = each(Plant.on_trail(7), Plant.wild(:large, 3), Plant.wild(:large, 8))
  (puzzle, parity) = (plant.puzzle(), each(0, 1))
  cells = puzzle.rosette.cells()
  bare = cells.filter(
    number => not puzzle.is_rooted[number] and spot_of(number).row.floor_mod(2) != parity
  )
  tall = ridged(puzzle, parity)
  marks =
    cells.map(number => Set.of(puzzle.supply(ring_of(number))).keys().map(height => Int(height)))
  tab = open_saved(
    plant,
    cells.map(number => if bare.has(number) { 0 } else { Int(tall[number]) }),
    marks: marks,
  )
  expect pencilings(tab, puzzle.rosette, bare.map(number => Int(number))) == bare.map(number => {
    marks[number].map(height => "{height}").join("") + match puzzle.clues[number] {
      none => ""
      some(0) => "/dry"
      some(depth) => "/{depth}"
    }
  })
}

test "each ring's bare cells have a color of their own, which its row of supply shares" {
  tab = open_calm("/?plant=15")
  wait_for_paint()
  floors = [19, 9, 2].map(number => color_in(tab, number, 0.0, -0.1))
  for at, floor in floors {
    style = tab.attribute(css(".ring:nth-of-type({at + 2})"), "style") else ""
    expect style.contains("background-color: rgb({floor.r}, {floor.g}, {floor.b})")
    other = floors[(at + 1) % 3]
    expect (floor.r - other.r).abs() + (floor.g - other.g).abs() + (floor.b - other.b).abs() > 80
  }
}
