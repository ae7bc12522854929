// What it means for water to get out. It leaves a plant by any route of touching cells that ends on
// the rim, and to do so it has to rise to the tallest leaf on that route.
//
// The spec functions here are never run by the page. The claims elsewhere are written in their
// terms.
import ./rosette { Cell, Rosette, touches }

pub const tallest = 6

pub type Height = Int where 1 <= it <= tallest

pub const all_heights: List<Height> = [1, 2, 3, 4, 5, 6]

claim every height: Height { all_heights.has(height) }

// A way out, from the cell where it starts to the rim. The barrier is the tallest leaf on it.
pub data Escape { route: List<Cell>, barrier: Height }

pub spec fn is_way_out(rosette: Rosette, route: [Cell], from: Int) -> Bool {
  route.size > 0
    and route[0] == from
    and rosette.is_on_rim(route[route.size - 1])
    and (every cell in route { cell < rosette.cell_count })
    and (every step in 1..route.size { touches(route[step - 1], route[step]) })
}

// Every cell on the route has a leaf, and water that stands at `level` gets over them all.
pub spec fn is_open_at(leaves: [Height?], route: [Cell], level: Int) -> Bool {
  every cell in route {
    cell < leaves.size and leaves[cell] is some(height) and height <= level
  }
}

pub spec fn is_real(rosette: Rosette, leaves: [Height?], escape: Escape, from: Int) -> Bool {
  is_way_out(rosette, escape.route, from) and is_open_at(leaves, escape.route, escape.barrier)
}

// No route out of the cell is open to water that stands below `level`.
pub spec fn holds_up_to(rosette: Rosette, leaves: [Height?], cell: Int, level: Int) -> Bool {
  every route: List<Cell>, lower: Int {
    if is_way_out(rosette, route, cell) and is_open_at(leaves, route, lower) { level <= lower }
  }
}

// A cell's water level is the lowest barrier on any route out.
pub spec fn is_level(rosette: Rosette, leaves: [Height?], cell: Int, level: Int) -> Bool {
  holds_up_to(rosette, leaves, cell, level) and any route: List<Cell> {
    is_way_out(rosette, route, cell) and is_open_at(leaves, route, level)
  }
}
