// Where rain settles, and how the rest of it gets out.
import ./rosette { Cell, Rosette, touches }
import ./routes { Escape, Height, is_level, is_open_at, is_real, is_way_out, tallest }

// How deep the rain stands in each cell of a plant that has all its leaves.
pub fn depths(rosette: Rosette, leaves: [Height?]) -> List<Int> {
  require leaves.size == rosette.cell_count and leaves.all(leaf => leaf is not none)
  claim never panics
  claim result.size == leaves.size
  claim every cell, depth in result {
    depth >= 0 and leaves[cell] is some(height) and is_level(rosette, leaves, cell, height + depth)
  }

  escapes = lowest_escapes(rosette, leaves)
  var found = List<Int>()
  for cell in 0..leaves.size {
    // The spiral that numbers the cells is one way out of any of them.
    prove is_way_out(rosette, rosette.cells()[cell..], cell)
    prove is_open_at(leaves, rosette.cells()[cell..], tallest)
    escape = escapes[cell] else panic("every cell has a way out")
    height = leaves[cell] else panic("every cell has a leaf")
    found.push(escape.barrier - height)
  }

  found
}

// The lowest escape from each cell. A cell that has no leaf yet is never part of a route, so the
// result is none wherever the leaves that are there don't lead to the rim.
pub fn lowest_escapes(rosette: Rosette, leaves: [Height?]) -> List<Escape?> {
  require leaves.size == rosette.cell_count
  claim terminates
  claim result.size == leaves.size
  claim every cell, found in result {
    if found is some(escape) { is_real(rosette, leaves, escape, cell) }
  }

  // No route is missed, and none has a lower barrier than the one that's found.
  claim every cell, found in result {
    every route: List<Cell>, level: Int {
      if is_way_out(rosette, route, cell) and is_open_at(leaves, route, level) {
        gets_out_at(found, level)
      }
    }
  }

  var escapes = rosette.cells().map(cell => over_the_edge(rosette, leaves, cell))
  while find_better_way(leaves, escapes) is some((cell, escape)) {
    // Every escape that's known is a real one, and each pass makes one of them lower or shorter.
    invariant every from, found in escapes {
      if found is some(known) { is_real(rosette, leaves, known, from) }
    }

    decreases (
      escapes.sum(found => found?.barrier else tallest + 1),
      escapes.sum(found => found?.route.size else 0),
    )

    escapes[cell] = escape
  }

  prove every route: List<Cell>, level: Int {
    if route.size > 0
        and is_way_out(rosette, route, route[0])
        and is_open_at(leaves, route, level) {
      gets_out_at(escapes[route[0]], level)
    }
  } by {
    follow_route(rosette, leaves, escapes, route, level)
  }

  escapes
}

fn over_the_edge(rosette: Rosette, leaves: [Height?], cell: Cell) -> Escape? {
  if not rosette.is_on_rim(cell) { return none }
  Escape { route: [cell], barrier: try leaves[cell] }
}

// Finds a cell that would do better to follow one of its neighbors out. It takes the lowest such
// way first, so a route that crosses a lower pool goes on by that pool's own way out.
fn find_better_way(leaves: [Height?], escapes: [Escape?]) -> (Cell, Escape)? {
  require escapes.size == leaves.size <= Rosette.large.cell_count
  claim if result is none { is_settled(leaves, escapes) }
  claim if result is some((cell, escape)) { improves(leaves, escapes, cell, escape) }

  var best: Escape? = none, best_cell: Cell = 0
  for next in 0..leaves.size {
    invariant best is not none
      or every done in 0..next { offers_nothing(leaves, escapes, done, leaves.size) }

    onward = escapes[next] else continue
    for cell in 0..leaves.size {
      height = leaves[cell] else continue
      if not touches(cell, next) { continue }
      (barrier, length) = (max(height, onward.barrier), onward.route.size + 1)
      if is_better(barrier, length, escapes[cell]) and is_better(barrier, length, best) {
        (best_cell, best) = (cell, Escape { route: [cell] + onward.route, barrier })
      }
    }
  }

  (best_cell, try best)
}

// Of two escapes with the same barrier, the shorter is better, since it's easier to follow by eye.
fn is_better(barrier: Height, length: Int, best: Escape?) -> Bool {
  known = best else return true
  barrier < known.barrier or (barrier == known.barrier and length < known.route.size)
}

spec fn gets_out_at(found: Escape?, level: Int) -> Bool {
  found is some(escape) and escape.barrier <= level
}

spec fn improves(leaves: [Height?], escapes: [Escape?], cell: Cell, escape: Escape) -> Bool {
  cell < leaves.size
    and is_better(escape.barrier, escape.route.size, escapes[cell])
    and any next in 0..leaves.size {
      escapes[next] is some(onward) and joins(leaves, cell, next, onward, escape)
    }
}

spec fn joins(leaves: [Height?], cell: Cell, next: Cell, onward: Escape, joined: Escape) -> Bool {
  touches(cell, next)
    and joined.route == [cell] + onward.route
    and leaves[cell] is some(height)
    and joined.barrier == max(height, onward.barrier)
}

spec fn drains_the_rim(rosette: Rosette, leaves: [Height?], escapes: [Escape?]) -> Bool {
  every cell in 0..rosette.cell_count {
    if rosette.is_on_rim(cell) and leaves[cell] is some(height) {
      gets_out_at(escapes[cell], height)
    }
  }
}

// No cell before `end` would do better to follow `next` out.
spec fn offers_nothing(leaves: [Height?], escapes: [Escape?], next: Int, end: Int) -> Bool {
  every cell in 0..end {
    if touches(cell, next) and leaves[cell] is some(height) and escapes[next] is some(onward) {
      gets_out_at(escapes[cell], max(height, onward.barrier))
    }
  }
}

spec fn is_settled(leaves: [Height?], escapes: [Escape?]) -> Bool {
  every next in 0..leaves.size { offers_nothing(leaves, escapes, next, leaves.size) }
}

// Once no cell can do better by its neighbors, each does as well as any route, from the rim back.
proof fn follow_route(
  rosette: Rosette,
  leaves: [Height?],
  escapes: [Escape?],
  route: [Cell],
  level: Int,
) {
  require leaves.size == rosette.cell_count and escapes.size == leaves.size
  require drains_the_rim(rosette, leaves, escapes) and is_settled(leaves, escapes)
  require route.size > 0
    and is_way_out(rosette, route, route[0])
    and is_open_at(leaves, route, level)
  claim gets_out_at(escapes[route[0]], level)

  if route.size > 1 { follow_route(rosette, leaves, escapes, route[1..], level) }
}
