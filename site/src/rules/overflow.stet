// Where full pools spill.
import ./rosette { Cell, Rosette }
import ./routes { Height, is_level, is_open_at, is_way_out }
import ./water

// A route for each pool, and each dry cell that its cells' lowest escapes leave it by. It starts in
// the pool, next to that cell. Another way out that's just as low may get none.
pub fn overflows(rosette: Rosette, leaves: [Height?]) -> List<List<Cell>> {
  require leaves.size == rosette.cell_count and leaves.all(leaf => leaf is not none)
  claim every route in result { is_overflow(rosette, leaves, route) }

  depths = water.depths(rosette, leaves)
  var routes = List<List<Cell>>()
  for found in water.lowest_escapes(rosette, leaves) {
    route = found?.route else continue
    [from, onto, ..] = route[..] else continue
    if depths[from] == 0 or depths[onto] > 0 { continue }
    pool = pool_around(rosette, depths, from)
    if not routes.any(other => other[1] == onto and pool.has(other[0])) { routes.push(route) }
  }

  routes
}

// The wet cells that are joined to this one by water.
fn pool_around(rosette: Rosette, depths: [Int], start: Cell) -> Set<Cell> {
  var pool = Set<Cell>(), waiting: List<Cell> = [start]
  while waiting.pop() is some(cell) {
    if depths[cell] == 0 or pool.has(cell) { continue }
    pool.add(cell)
    waiting.extend(rosette.neighbors(cell))
  }

  pool
}

// The route starts under water, and goes from there onto a dry leaf. It leads over the rim, and no
// leaf on it is above the pool's surface.
spec fn is_overflow(rosette: Rosette, leaves: [Height?], route: [Cell]) -> Bool {
  leaves.size == rosette.cell_count
    and route.size >= 2
    and is_way_out(rosette, route, route[0])
    and leaves[route[0]] is some(floor)
    and leaves[route[1]] is some(lip)
    and is_level(rosette, leaves, route[1], lip)
    and any surface: Height {
      floor < surface
        and is_level(rosette, leaves, route[0], surface)
        and is_open_at(leaves, route, surface)
    }
}
