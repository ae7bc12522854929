part of deduction

// Why the solver never crosses out an answer. A `truth` is what each cell turns out to be, once the
// rain has fallen on some answer.
import ./rosette { Ring, ring_of, touches }
import ./routes { is_level, is_open_at, is_way_out }
import ./puzzle { all_grown }
import ./tally { tally }

// Whatever could be true is still among the options.
spec fn is_sound(puzzle: Puzzle, options: [List<Option>]) -> Bool {
  options.size == puzzle.rosette.cell_count and every truth: List<Option> {
    if fits(puzzle, truth) { is_noted(options, truth) }
  }
}

pub spec fn is_noted(options: [List<Option>], truth: [Option]) -> Bool {
  options.size == truth.size and every cell, option in truth { options[cell].has(option) }
}

// All that the solver takes for granted about an answer.
pub spec fn fits(puzzle: Puzzle, truth: [Option]) -> Bool {
  truth.size == puzzle.rosette.cell_count
    and (every cell, option in truth { looks_right(puzzle, cell, option) })
    and is_at_rest(truth)
    and keeps_supplies(puzzle, truth)
    and has_ways_out(puzzle.rosette, truth)
}

spec fn looks_right(puzzle: Puzzle, cell: Cell, option: Option) -> Bool {
  require cell < puzzle.rosette.cell_count

  option.height <= option.level
    and (if puzzle.is_rooted[cell] { option.height == puzzle.answer[cell] })
    and (if puzzle.rosette.is_on_rim(cell) { option.level == option.height })
    and (if puzzle.clues[cell] is some(depth) { option.level == option.height + depth })
}

pub spec fn is_at_rest(truth: [Option]) -> Bool {
  require truth.size <= 37

  every a in 0..truth.size {
    every b in 0..truth.size {
      if touches(a, b) { not would_spill(truth[a], truth[b]) }
    }
  }
}

spec fn keeps_supplies(puzzle: Puzzle, truth: [Option]) -> Bool {
  opaque

  require truth.size == puzzle.rosette.cell_count

  every ring: Ring, height: Height {
    count_between(heights_of(truth), ring, height, height)
      == count_between(puzzle.answer, ring, height, height)
  }
}

spec fn heights_of(truth: [Option]) -> [Height] { truth.map(option => option.height) }

spec fn count_between(heights: [Height], ring: Ring, low: Int, high: Int) -> Int {
  require heights.size <= 37

  range_list(0, heights.size).count(cell => ring_of(cell) == ring and low <= heights[cell] <= high)
}

pub spec fn has_ways_out(rosette: Rosette, truth: [Option]) -> Bool {
  opaque

  every cell, option in truth {
    any route: List<Cell> {
      is_way_out(rosette, route, cell) and stays_below(truth, route, option.level)
    }
  }
}

pub spec fn stays_below(truth: [Option], route: [Cell], level: Int) -> Bool {
  every cell in route { cell < truth.size and truth[cell].level <= level }
}

// ---- The rain on any answer fits ----

// What the notes still allow includes the heights of every answer.
proof fn notes_allow(puzzle: Puzzle, options: [List<Option>]) {
  require is_sound(puzzle, options)
  claim every leaves: List<Height?> {
    if is_answer(puzzle, leaves) {
      every cell, leaf in leaves {
        any option in options[cell] { leaf == option.height }
      }
    }
  } by {
    every_cell_has_a_level(puzzle.rosette, leaves)
    rain_fits(puzzle, leaves, rain_on(puzzle.rosette, leaves))
  }
}

pub spec fn is_rain_on(rosette: Rosette, leaves: [Height?], truth: [Option]) -> Bool {
  leaves.size == truth.size == rosette.cell_count and every cell, option in truth {
    leaves[cell] == option.height and is_level(rosette, leaves, cell, option.level)
  }
}

pub spec fn rain_on(rosette: Rosette, leaves: [Height?]) -> [Option] {
  require leaves.size == rosette.cell_count

  range_list(0, leaves.size).map(cell => Option {
    height: leaves[cell] else 1,
    level: level_of(rosette, leaves, cell, tallest),
  })
}

// Lowers a level for as long as the cell still has a way out.
spec fn level_of(rosette: Rosette, leaves: [Height?], cell: Int, from: Height) -> Height {
  claim if can_leave_at(rosette, leaves, cell, from) { is_level(rosette, leaves, cell, result) }

  if from > 1 and can_leave_at(rosette, leaves, cell, from - 1) {
    level_of(rosette, leaves, cell, from - 1)
  } else {
    from
  }
}

spec fn can_leave_at(rosette: Rosette, leaves: [Height?], cell: Int, level: Int) -> Bool {
  any route: List<Cell> {
    is_way_out(rosette, route, cell) and is_open_at(leaves, route, level)
  }
}

pub proof fn every_cell_has_a_level(rosette: Rosette, leaves: [Height?]) {
  require leaves.size == rosette.cell_count and every leaf in leaves { leaf is not none }
  claim is_rain_on(rosette, leaves, rain_on(rosette, leaves))

  // The spiral that numbers the cells is one way out of any of them.
  prove every cell in 0..leaves.size { can_leave_at(rosette, leaves, cell, tallest) } by {
    prove is_way_out(rosette, rosette.cells()[cell..], cell)
  }
}

// The rain on an answer obeys everything that the solver takes for granted.
pub proof fn rain_fits(puzzle: Puzzle, leaves: [Height?], truth: [Option]) {
  require is_answer(puzzle, leaves) and is_rain_on(puzzle.rosette, leaves, truth)
  claim fits(puzzle, truth)

  rosette = puzzle.rosette
  prove every cell, option in truth { looks_right(puzzle, cell, option) } by {
    if rosette.is_on_rim(cell) {
      prove is_way_out(rosette, [cell], cell) and is_open_at(leaves, [cell], option.height)
    }
  }

  prove every a in 0..truth.size {
    every b in 0..truth.size {
      if touches(a, b) { not would_spill(truth[a], truth[b]) }
    }
  } by {
    runs_off(rosette, leaves, truth, a, b)
  }

  counts_as_tally(leaves, heights_of(truth))
  counts_as_tally(all_grown(puzzle.answer), puzzle.answer)
  prove keeps_supplies(puzzle, truth)
  prove every route: List<Cell>, level: Int {
    if route.size > 0
        and is_way_out(rosette, route, route[0])
        and is_open_at(leaves, route, level) {
      stays_below(truth, route, level)
    }
  } by {
    prove every at, cell in route { truth[cell].level <= level } by {
      prove is_way_out(rosette, route[at..], cell) and is_open_at(leaves, route[at..], level)
    }
  }
}

// A cell can always use its neighbor's way out.
proof fn runs_off(rosette: Rosette, leaves: [Height?], truth: [Option], from: Cell, onto: Cell) {
  require is_rain_on(rosette, leaves, truth)
    and from < truth.size
    and onto < truth.size
    and touches(from, onto)
  claim truth[from].level <= max(truth[from].height, truth[onto].level)

  barrier = max(truth[from].height, truth[onto].level)
  prove every route: List<Cell> {
    if is_way_out(rosette, route, onto) and is_open_at(leaves, route, barrier) {
      can_leave_at(rosette, leaves, from, barrier)
    }
  } by {
    joins_route(rosette, leaves, from, route, barrier)
  }
}

// A list can only be so long, so a route that goes round in a circle is cut short first.
proof fn joins_route(
  rosette: Rosette,
  leaves: [Height?],
  from: Cell,
  route: [Cell],
  level: Height,
) {
  require route.size > 0
    and is_way_out(rosette, route, route[0])
    and is_open_at(leaves, route, level)
  require from < rosette.cell_count
    and touches(from, route[0])
    and is_open_at(leaves, [from], level)
  claim can_leave_at(rosette, leaves, from, level)
  decreases route.size

  if route.all_distinct(cell => cell) {
    pigeonhole_in_range(route, cell => cell, 0, 37)
    prove is_way_out(rosette, [from] + route, from) and is_open_at(leaves, [from] + route, level)
  } else {
    prove every again in 0..route.size {
      every first in 0..again {
        if route[first] == route[again] { can_leave_at(rosette, leaves, from, level) }
      }
    } by {
      joins_route(rosette, leaves, from, route[..first] + route[again..], level)
    }
  }
}

proof fn counts_as_tally(leaves: [Height?], heights: [Height]) {
  require leaves.size == heights.size <= 37
    and every cell, height in heights { leaves[cell] == height }
  claim every ring: Ring, height: Height {
    tally(leaves, ring, height) == count_between(heights, ring, height, height)
  }
}

// ---- Matching neighbors ----

pub spec fn lists_neighbors(rosette: Rosette, neighbors: [List<Cell>]) -> Bool {
  neighbors.size == rosette.cell_count and every cell, around in neighbors {
    (every other in around { other < neighbors.size and touches(cell, other) })
      and every other in 0..neighbors.size {
        if touches(cell, other) { around.has(other) }
      }
  }
}

proof fn neighbors_agree(puzzle: Puzzle, options: [List<Option>], a: Cell, b: Cell) {
  require is_sound(puzzle, options) and a < options.size and b < options.size and touches(a, b)
  claim every truth: List<Option> {
    if fits(puzzle, truth) {
      options[b].has(truth[b])
        and not would_spill(truth[a], truth[b])
        and not would_spill(truth[b], truth[a])
    }
  }
}

// ---- Counting supplies ----

// In every answer, just `supply` of these cells have a height in the range.
spec fn always_has(puzzle: Puzzle, cells: [Cell], low: Int, high: Int, supply: Int) -> Bool {
  require every cell in cells { cell < puzzle.rosette.cell_count }

  every truth: List<Option> {
    if fits(puzzle, truth) {
      cells.count(cell => low <= truth[cell].height <= high) == supply
    }
  }
}

proof fn has_as_many(puzzle: Puzzle, ring: Ring, low: Height, high: Height) {
  require low <= high

  spec cells = puzzle.rosette.cells_of(ring)
  spec supply = cells.count(cell => low <= puzzle.answer[cell] <= high)
  claim always_has(puzzle, cells, low, high, supply)

  counts_by_cells(puzzle.rosette, puzzle.answer, ring, low, high)
  prove every truth: List<Option> {
    if fits(puzzle, truth) {
      cells.count(cell => low <= truth[cell].height <= high) == supply
    }
  } by {
    keeps_each_range(puzzle, truth, ring, low, high)
    counts_by_cells(puzzle.rosette, heights_of(truth), ring, low, high)
  }
}

// A ring has as many leaves in any range of heights as the puzzle's own answer has.
proof fn keeps_each_range(puzzle: Puzzle, truth: [Option], ring: Ring, low: Height, high: Height) {
  require truth.size == puzzle.rosette.cell_count and keeps_supplies(puzzle, truth) and low <= high
  claim count_between(heights_of(truth), ring, low, high)
    == count_between(puzzle.answer, ring, low, high)

  if low < high {
    keeps_each_range(puzzle, truth, ring, low, high - 1)
    widens(heights_of(truth), ring, low, high)
  }
}

proof fn widens(heights: [Height], ring: Ring, low: Int, high: Int) {
  require heights.size <= 37 and low < high
  claim count_between(heights, ring, low, high)
    == count_between(heights, ring, low, high - 1) + count_between(heights, ring, high, high)
}

proof fn counts_by_cells(rosette: Rosette, heights: [Height], ring: Ring, low: Int, high: Int) {
  require heights.size == rosette.cell_count
  claim rosette.cells_of(ring).count(cell => low <= heights[cell] <= high)
    == count_between(heights, ring, low, high)
}

proof fn shares_rightly(
  puzzle: Puzzle,
  options: [List<Option>],
  cells: [Cell],
  low: Int,
  high: Int,
  supply: Int,
  needy: [Cell],
  able: [Cell],
) {
  require is_sound(puzzle, options) and every cell in cells { cell < options.size }
  require always_has(puzzle, cells, low, high, supply)
  require needy == cells.filter(cell => options[cell].all(option => low <= option.height <= high))
  require able == cells.filter(cell => options[cell].any(option => low <= option.height <= high))
  claim every truth: List<Option> {
    if fits(puzzle, truth) {
      every cell in able {
        if low <= truth[cell].height <= high {
          needy.size != supply or needy.has(cell)
        } else {
          able.size != supply
        }
      }
    }
  } by {
    lies_between(options, truth, cells, low, high)
    prove able.size
      == cells.count(cell => options[cell].any(option => low <= option.height <= high))
    prove needy.size
      == cells.count(cell => options[cell].all(option => low <= option.height <= high))
  }
}

// The cells that do have a height in the range include all that must, and are among those that can.
// So where two of those counts agree, they're the same cells.
proof fn lies_between(
  options: [List<Option>],
  truth: [Option],
  cells: [Cell],
  low: Int,
  high: Int,
) {
  require is_noted(options, truth) and every cell in cells { cell < truth.size }

  spec must = cells.count(cell => options[cell].all(option => low <= option.height <= high))
  spec does = cells.count(cell => low <= truth[cell].height <= high)
  spec can = cells.count(cell => options[cell].any(option => low <= option.height <= high))
  claim must <= does <= can
  claim every cell in cells {
    if low <= truth[cell].height <= high {
      must < does or options[cell].all(option => low <= option.height <= high)
    } else {
      does < can or not options[cell].any(option => low <= option.height <= high)
    }
  }

  if cells.size > 0 {
    lies_between(options, truth, cells[..cells.size - 1], low, high)
  }
}

// ---- Keeping ways out ----

// The rim's open cells have been reached, and so have the open neighbors of every cell that has.
spec fn has_spread(rosette: Rosette, is_open: [Bool], is_reached: [Bool]) -> Bool {
  is_open.size == is_reached.size == rosette.cell_count
    and (every cell in 0..is_open.size {
      if is_open[cell] and rosette.is_on_rim(cell) { is_reached[cell] }
    })
    and every from in 0..is_open.size {
      every cell in 0..is_open.size {
        if is_reached[from] and touches(from, cell) and is_open[cell] { is_reached[cell] }
      }
    }
}

// What's still to be reached is waiting.
spec fn is_spreading(
  rosette: Rosette,
  is_open: [Bool],
  is_reached: [Bool],
  waiting: [Cell],
) -> Bool {
  is_open.size == is_reached.size == rosette.cell_count
    and (every cell in 0..is_open.size {
      if is_open[cell] and rosette.is_on_rim(cell) { is_reached[cell] or waiting.has(cell) }
    })
    and every from in 0..is_open.size {
      every cell in 0..is_open.size {
        if is_reached[from] and touches(from, cell) and is_open[cell] {
          is_reached[cell] or waiting.has(cell)
        }
      }
    }
}

// Every cell whose water stands no higher than the level is marked.
spec fn covers(is_marked: [Bool], truth: [Option], level: Int) -> Bool {
  is_marked.size == truth.size and every cell, option in truth {
    if option.level <= level { is_marked[cell] }
  }
}

// If every cell whose water is that low is open, they're all reached from the rim.
proof fn low_cells_drain(puzzle: Puzzle, level: Int, is_open: [Bool], is_reached: [Bool]) {
  require has_spread(puzzle.rosette, is_open, is_reached)
  claim every truth: List<Option> {
    if fits(puzzle, truth) and covers(is_open, truth, level) { covers(is_reached, truth, level) }
  } by {
    prove every route: List<Cell> {
      if route.size > 0
          and is_way_out(puzzle.rosette, route, route[0])
          and stays_below(truth, route, level) {
        is_reached[route[0]]
      }
    } by {
      spreads_along(puzzle.rosette, is_open, is_reached, route)
    }
  }
}

proof fn spreads_along(rosette: Rosette, is_open: [Bool], is_reached: [Bool], route: [Cell]) {
  require has_spread(rosette, is_open, is_reached)
  require route.size > 0 and is_way_out(rosette, route, route[0])
  require every cell in route { is_open[cell] }
  claim is_reached[route[0]]

  if route.size > 1 { spreads_along(rosette, is_open, is_reached, route[1..]) }
}
