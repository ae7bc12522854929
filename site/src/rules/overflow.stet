// Where full pools spill.
import ./rosette { Cell, Rosette }
import ./routes { Height }
import ./water

// A route for each dry cell that a pool overflows onto. It starts in the pool, next to that cell.
pub fn overflows(rosette: Rosette, leaves: [Height?]) -> List<List<Cell>> {
  depths = water.depths(rosette, leaves)
  var routes = List<List<Cell>>()
  for found in water.lowest_escapes(rosette, leaves) {
    route = found?.route else continue
    [from, onto, ..] = route[..] else continue
    is_new = not routes.any(other => other[1] == onto)
    if depths[from] > 0 and depths[onto] == 0 and is_new { routes.push(route) }
  }

  routes
}
