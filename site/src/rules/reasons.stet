// The reasons that a step can give, and the check that each has to pass. A reason holds every
// number that its words will use. Finding one is left to search.stet, which nothing here has to
// trust.
import ./attempt { Stack }
import ./deduction { Option }
import ./outlook { Outlook }
import ./rosette { Cell, ring_of, touches }
import ./routes { Height, tallest }

// A pool that reaches a cell. The route leads back from the cell to one that's sure to be wet, and
// nothing on it could hold the pool back. `levels` are those that the pool could have.
pub data Inflow { route: List<Cell>, lowest: Height, levels: List<Height> }

// A way for water to run off a cell. Nothing on the route could hold it above `ceiling`, and the
// last cell's own level is no higher.
pub data Outflow { route: List<Cell>, ceiling: Height }

// Some cells inside the rim, and the walls around them, whose leaves or pools are above `level`.
pub data Basin { cells: List<Cell>, walls: List<Cell>, level: Height }

pub type Reason =
  // Water can't stand above the tallest leaf.
  | too_deep
  // Other bare cells of the ring need all that's left in these stacks.
  | spoken_for(stacks: List<Stack>, takers: List<Cell>)
  // The cell is part of the pool, or else is tall enough to hold it.
  | pool(Inflow)
  // Any water in the cell is no higher than its way out.
  | drain(Outflow)
  // Both of those, where the way out is below the pool.
  | leak(Inflow, Outflow)
  // A neighbor is dry and no taller than `wall`, or else wet at one of the levels.
  | beside(neighbor: Cell, wall: Height, levels: List<Height>)
  // The cell is in a basin, so its level is above the basin's.
  | shut_in(Basin)
  // The cell is the only gap in the walls around one that has to drain.
  | only_way(source: Cell, basin: Basin)

// One link of a chain says something about one cell.
pub data Link { cell: Cell, reason: Reason }

// Whether the reason lets its cell have this height, with its water at this level.
pub fn Reason.allows(self, height: Height, level: Int) -> Bool {
  is_dry = level <= height
  match self {
    :too_deep => level <= tallest
    :spoken_for(stacks, _) => not stacks.any(stack => stack.height == height)
    :pool(inflow) => level >= inflow.lowest and (is_dry or inflow.levels.any(it => it == level))
    :drain(outflow) => is_dry or level <= outflow.ceiling
    :leak(inflow, _) => is_dry and level >= inflow.lowest
    :beside(_, wall, levels) => is_dry or level <= wall or levels.any(it => it == level)
    :shut_in(basin) => level > basin.level
    :only_way(_, basin) => level <= basin.level
  }
}

// The other cells that the reason goes by.
pub fn Reason.grounds(self) -> List<Cell> {
  match self {
    :too_deep => []
    :spoken_for(_, takers) => takers
    :pool(inflow) => inflow.route
    :drain(outflow) => outflow.route
    :leak(inflow, outflow) => inflow.route + outflow.route
    :beside(neighbor, _, _) => [neighbor]
    :shut_in(basin) => basin.walls
    :only_way(source, basin) => [source] + basin.walls
  }
}

pub fn is_wet(option: Option) -> Bool { option.level > option.height }

// Whether all that the link's reason says is so, for any of the options that the cells still have.
fn holds(outlook: Outlook, options: [List<Option>], link: Link) -> Bool {
  cell = link.cell
  match link.reason {
    :too_deep => true
    :spoken_for(stacks, takers) => are_spoken_for(outlook, cell, stacks, takers)
    :pool(inflow) => flows_in(options, cell, inflow)
    :drain(outflow) => flows_out(options, cell, outflow)
    :leak(inflow, outflow) => flows_in(options, cell, inflow)
      and flows_out(options, cell, outflow)
      and outflow.ceiling < inflow.lowest
    :beside(neighbor, wall, levels) => touches(cell, neighbor)
      and options[neighbor].all(it => if is_wet(it) {
        levels.has(it.level)
      } else {
        it.height <= wall
      })
    :shut_in(basin) => basin.cells.has(cell) and is_walled(outlook, options, basin, gap: none)
    :only_way(source, basin) => basin.cells.has(source)
      and options[source].all(it => it.level <= basin.level)
      and is_walled(outlook, options, basin, gap: cell)
  }
}

// The other bare cells of the ring that can only have these heights.
pub fn takers_of(outlook: Outlook, cell: Cell, heights: [Height]) -> List<Cell> {
  outlook.bare_cells().filter(other => {
    other != cell
      and ring_of(other) == ring_of(cell)
      and outlook.heights(other).all(height => heights.has(height))
  })
}

fn are_spoken_for(outlook: Outlook, cell: Cell, stacks: [Stack], takers: [Cell]) -> Bool {
  outlook.leaves[cell] is none
    and stacks.all(stack => stack.left == outlook.spare(ring_of(cell), stack.height))
    and takers == takers_of(outlook, cell, stacks.map(stack => stack.height))
    and takers.size == stacks.sum(stack => stack.left)
}

fn leads_from(cell: Cell, route: [Cell]) -> Bool {
  for at, next in route {
    if not touches(if at == 0 { cell } else { route[at - 1] }, next) { return false }
  }

  true
}

fn flows_in(options: [List<Option>], cell: Cell, inflow: Inflow) -> Bool {
  source = inflow.route.last() else return false
  leads_from(cell, inflow.route)
    and options[source].all(
      it => is_wet(it) and it.level >= inflow.lowest and inflow.levels.has(it.level)
    )
    and inflow.route.all(other => options[other].all(it => is_wet(it) or it.height < inflow.lowest))
}

fn flows_out(options: [List<Option>], cell: Cell, outflow: Outflow) -> Bool {
  end = outflow.route.last() else return false
  leads_from(cell, outflow.route)
    and options[end].all(it => it.level <= outflow.ceiling)
    and outflow.route.all(
      other => options[other].all(it => is_wet(it) or it.height <= outflow.ceiling)
    )
}

fn is_walled(outlook: Outlook, options: [List<Option>], basin: Basin, gap: Cell? = none) -> Bool {
  basin.walls.all(wall => options[wall].all(it => it.level > basin.level))
    and basin.cells.all(cell => {
      not outlook.rosette.is_on_rim(cell)
        and outlook.neighbors[cell].all(
          next => basin.cells.has(next) or basin.walls.has(next) or next == gap
        )
    })
}

// The options that are left after a chain, or none if one of its links doesn't follow from those
// before.
pub fn follow(outlook: Outlook, links: [Link]) -> List<List<Option>>? {
  var options = outlook.options()
  for link in links {
    if not holds(outlook, options, link) { return none }
    options[link.cell].retain(option => link.reason.allows(option.height, option.level))
  }

  options
}

// Whether the links leave the cell no level for a leaf of this height.
pub fn rules_out(outlook: Outlook, links: [Link], cell: Cell, height: Height) -> Bool {
  outlook.levels(cell, height).all(level => {
    links.any(link => link.cell == cell and not link.reason.allows(height, level))
  })
}

// A chain that has passed the check, and what it does to the choices of its last link's cell.
pub type Deduction {
  pub readonly cell: Cell,
  pub readonly links: List<Link>,
  pub readonly ruled_out: List<Height>,
  pub readonly remaining: List<Height>,
}

// It's none unless each link follows, and they rule something out at a bare cell.
pub fn conclude(outlook: Outlook, take links: List<Link>) -> Deduction? {
  cell = (try links.last()).cell
  ruled_out = outlook.choices[cell].filter(height => rules_out(outlook, links, cell, height))
  if outlook.leaves[cell] is not none or ruled_out.is_empty() or follow(outlook, links) is none {
    return none
  }

  remaining = outlook.choices[cell].filter(height => not ruled_out.has(height))
  Deduction { cell, links, ruled_out, remaining }
}

// The other cells that the chain goes by, once each.
pub fn Deduction.grounds(self) -> List<Cell> {
  cells = @links.flat_map(link => [link.cell] + link.reason.grounds())
  Set.of(cells.filter(cell => cell != @cell)).keys()
}
