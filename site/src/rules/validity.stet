part of reasons

// Why a reason that passes its check is true. As in soundness.stet, a `truth` is what each cell
// turns out to be.
import ./deduction { has_ways_out, stays_below }
import ./rosette { Ring, Rosette }
import ./routes { is_way_out }

// The deduction narrows a bare cell's choices. However the plant turns out, so long as nothing on
// show is against it, every link is true and the cell has none of the heights that are ruled out.
pub spec fn Deduction.follows_from(self, outlook: Outlook) -> Bool {
  @cell < outlook.rosette.cell_count
    and outlook.leaves[@cell] is none
    and not @ruled_out.is_empty()
    and (every height in @ruled_out { outlook.choices[@cell].has(height) })
    and (every height: Height {
      @remaining.has(height) == (outlook.choices[@cell].has(height) and not @ruled_out.has(height))
    })
    and every truth: List<Option> {
      if outlook.admits(truth) {
        (every link in @links { is_true(link, truth) }) and not @ruled_out.has(truth[@cell].height)
      }
    }
}

pub spec fn is_true(link: Link, truth: [Option]) -> Bool {
  link.cell < truth.size and link.reason.allows(truth[link.cell].height, truth[link.cell].level)
}

// ---- Pools and ways out ----

spec fn is_route_from(cell: Cell, route: [Cell]) -> Bool {
  every at, next in route {
    touches(if at == 0 { cell } else { route[at - 1] }, next)
  }
}

spec fn meets(option: Option, inflow: Inflow) -> Bool {
  option.level >= inflow.lowest and (not is_wet(option) or inflow.levels.has(option.level))
}

// A pool has the same level all along a route that can't hold it back.
proof fn floods(truth: [Option], cell: Cell, route: [Cell], lowest: Height) {
  require cell < truth.size <= 37 and is_at_rest(truth)
  require route.size > 0 and is_route_from(cell, route)
  require every other in route {
    other < truth.size and (is_wet(truth[other]) or truth[other].height < lowest)
  }

  require is_wet(truth[route[route.size - 1]]) and truth[route[route.size - 1]].level >= lowest
  claim truth[cell].level >= truth[route[route.size - 1]].level
  claim if is_wet(truth[cell]) { truth[cell].level == truth[route[route.size - 1]].level }

  if route.size > 1 { floods(truth, route[0], route[1..], lowest) }
}

proof fn drains(truth: [Option], cell: Cell, route: [Cell], ceiling: Height) {
  require cell < truth.size <= 37 and is_at_rest(truth)
  require route.size > 0 and is_route_from(cell, route)
  require every other in route {
    other < truth.size and (is_wet(truth[other]) or truth[other].height <= ceiling)
  }

  require truth[route[route.size - 1]].level <= ceiling
  claim not is_wet(truth[cell]) or truth[cell].level <= ceiling

  if route.size > 1 { drains(truth, route[0], route[1..], ceiling) }
}

// ---- Basins ----

// No cell of the basin is on the rim, and all that's next to it is higher, apart from the gap.
spec fn is_closed(rosette: Rosette, truth: [Option], basin: Basin, gap: Cell?) -> Bool {
  truth.size == rosette.cell_count and every cell in basin.cells {
    cell < truth.size and not rosette.is_on_rim(cell) and every next in 0..truth.size {
      if touches(cell, next) {
        basin.cells.has(next) or gap == next or truth[next].level > basin.level
      }
    }
  }
}

proof fn stays_in(rosette: Rosette, truth: [Option], basin: Basin, gap: Cell?) {
  require is_closed(rosette, truth, basin, gap) and has_ways_out(rosette, truth)
  claim every cell in basin.cells {
    truth[cell].level > basin.level
      or (gap is some(open) and open < truth.size and truth[open].level <= basin.level)
  }

  prove every route: List<Cell> {
    if route.size > 0
        and basin.cells.has(route[0])
        and is_way_out(rosette, route, route[0])
        and stays_below(truth, route, basin.level) {
      gap is some(open) and open < truth.size and truth[open].level <= basin.level
    }
  } by {
    leaves_by_the_gap(rosette, truth, basin, gap, route)
  }
}

proof fn leaves_by_the_gap(
  rosette: Rosette,
  truth: [Option],
  basin: Basin,
  gap: Cell?,
  route: [Cell],
) {
  require is_closed(rosette, truth, basin, gap)
  require route.size > 0 and basin.cells.has(route[0])
  require is_way_out(rosette, route, route[0]) and stays_below(truth, route, basin.level)
  claim gap is some(open) and open < truth.size and truth[open].level <= basin.level

  if route.size > 1 and basin.cells.has(route[1]) {
    leaves_by_the_gap(rosette, truth, basin, gap, route[1..])
  }
}

// ---- The supply ----

spec fn takes_one_of(
  outlook: Outlook,
  truth: [Option],
  ring: Ring,
  heights: [Height],
  cell: Int,
) -> Bool {
  0 <= cell < truth.size
    and cell < outlook.leaves.size
    and ring_of(cell) == ring
    and outlook.leaves[cell] is none
    and heights.has(truth[cell].height)
}

spec fn left_of(outlook: Outlook, ring: Ring, heights: [Height]) -> Int {
  all_heights.sum(height => if heights.has(height) { outlook.spare(ring, height) } else { 0 })
}

// The cells that take one of some heights can be counted a height at a time, up to any height.
proof fn adds_up(outlook: Outlook, truth: [Option], ring: Ring, heights: [Height], top: Int) {
  require truth.size == outlook.rosette.cell_count and 0 <= top <= tallest
  claim range_list(0, truth.size).count(
    cell => takes_one_of(outlook, truth, ring, heights, cell) and truth[cell].height <= top
  )
    == all_heights.sum(height => if heights.has(height) and height <= top {
      outlook.still_to_place(truth, ring, height)
    } else {
      0
    })

  if top > 0 {
    adds_up(outlook, truth, ring, heights, top - 1)
    prove range_list(0, truth.size).count(
      cell => takes_one_of(outlook, truth, ring, heights, cell) and truth[cell].height <= top
    )
      == range_list(0, truth.size).count(
        cell => takes_one_of(outlook, truth, ring, heights, cell) and truth[cell].height <= top - 1
      ) + if heights.has(top) { outlook.still_to_place(truth, ring, top) } else { 0 }
  }
}

// If other cells take all the leaves of some heights, this one gets none of them.
proof fn none_to_spare(
  outlook: Outlook,
  truth: [Option],
  cell: Cell,
  heights: [Height],
  takers: [Cell],
) {
  require outlook.admits(truth) and cell < truth.size and outlook.leaves[cell] is none
  require takers.size == left_of(outlook, ring_of(cell), heights)
  require takers.size <= range_list(0, truth.size)
    .count(other => other != cell and takes_one_of(outlook, truth, ring_of(cell), heights, other))
  claim not heights.has(truth[cell].height)

  adds_up(outlook, truth, ring_of(cell), heights, tallest)
  count_differs_at(
    range_list(0, truth.size),
    cell,
    other => other != cell and takes_one_of(outlook, truth, ring_of(cell), heights, other),
    other => takes_one_of(outlook, truth, ring_of(cell), heights, other),
  )
}
