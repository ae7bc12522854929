// The reasons that a step can give, and the check that each has to pass. A reason holds every
// number that its words will use. Finding one is left to search.stet, which nothing here has to
// trust.
import ./attempt { Stack }
import ./deduction { Option, is_at_rest, is_noted }
import ./outlook { Outlook }
import ./rosette { Cell, ring_of, touches }
import ./routes { Height, all_heights, tallest }

part validity

// A pool that reaches a cell. The route leads back from the cell to one that's sure to be wet, and
// nothing on it could hold the pool back. `levels` are those that the pool could have.
pub data Inflow { route: List<Cell>, lowest: Height, levels: List<Height> }

// A way for water to run off a cell. Nothing on the route could hold it above `ceiling`, and the
// last cell's own level is no higher.
pub data Outflow { route: List<Cell>, ceiling: Height }

// Some cells inside the rim, and the walls around them, whose leaves or pools are above `level`.
pub data Basin { cells: List<Cell>, walls: List<Cell>, level: Height }

pub type Reason =
  // Water can't stand above the tallest leaf.
  | above_tallest
  // Other bare cells of the ring need all that's left in these stacks.
  | spoken_for(stacks: List<Stack>, takers: List<Cell>)
  // The cell is part of the pool, or else is tall enough to hold it.
  | pool(Inflow)
  // Any water in the cell is no higher than its way out.
  | drain(Outflow)
  // Both of those, where the way out is below the pool.
  | leak(Inflow, Outflow)
  // A neighbor is dry and no taller than `wall`, or else wet at one of the levels.
  | beside(neighbor: Cell, wall: Height, levels: List<Height>)
  // The cell is in a basin, so its level is above the basin's.
  | shut_in(Basin)
  // The cell is the only gap in the walls around one that has to drain.
  | only_way(source: Cell, basin: Basin)

// One link of a chain says something about one cell.
pub data Link { cell: Cell, reason: Reason }

// Whether the reason lets its cell have this height, with its water at this level.
pub fn Reason.allows(self, height: Height, level: Int) -> Bool {
  is_dry = level <= height
  match self {
    :above_tallest => level <= tallest
    :spoken_for(stacks, _) => not stacks.any(stack => stack.height == height)
    :pool(inflow) => level >= inflow.lowest and (is_dry or inflow.levels.any(it => it == level))
    :drain(outflow) => is_dry or level <= outflow.ceiling
    :leak(inflow, _) => is_dry and level >= inflow.lowest
    :beside(_, wall, levels) => is_dry or level <= wall or levels.any(it => it == level)
    :shut_in(basin) => level > basin.level
    :only_way(_, basin) => level <= basin.level
  }
}

// The other cells that the reason goes by.
pub fn Reason.grounds(self) -> List<Cell> {
  match self {
    :above_tallest => []
    :spoken_for(_, takers) => takers
    :pool(inflow) => inflow.route
    :drain(outflow) => outflow.route
    :leak(inflow, outflow) => inflow.route + outflow.route
    :beside(neighbor, _, _) => [neighbor]
    :shut_in(basin) => basin.walls
    :only_way(source, basin) => [source] + basin.walls
  }
}

pub fn is_wet(option: Option) -> Bool { option.level > option.height }

// Whether all that the link's reason says is so, for any of the options that the cells still have.
fn holds(outlook: Outlook, options: [List<Option>], link: Link) -> Bool {
  require options.size == outlook.rosette.cell_count
  claim every truth: List<Option> {
    if result and outlook.admits(truth) and is_noted(options, truth) { is_true(link, truth) }
  } by {
    if result and outlook.admits(truth) and is_noted(options, truth) {
      if link.reason is :shut_in(basin) { stays_in(outlook.rosette, truth, basin, none) }
      if link.reason is :only_way(_, basin) { stays_in(outlook.rosette, truth, basin, link.cell) }
    }
  }

  cell = link.cell
  if cell >= options.size { return false }
  match link.reason {
    :above_tallest => true
    :spoken_for(stacks, takers) => are_spoken_for(outlook, cell, stacks, takers)
    :pool(inflow) => flows_in(options, cell, inflow)
    :drain(outflow) => flows_out(options, cell, outflow)
    :leak(inflow, outflow) => flows_in(options, cell, inflow)
      and flows_out(options, cell, outflow)
      and outflow.ceiling < inflow.lowest
    :beside(neighbor, wall, levels) => touches(cell, neighbor)
      and options[neighbor].all(it => if is_wet(it) {
        levels.has(it.level)
      } else {
        it.height <= wall
      })
    :shut_in(basin) => basin.cells.has(cell) and is_walled(outlook, options, basin, gap: none)
    :only_way(source, basin) => basin.cells.has(source)
      and options[source].all(it => it.level <= basin.level)
      and is_walled(outlook, options, basin, gap: cell)
  }
}

// The other bare cells of the ring that can only have these heights.
pub fn takers_of(outlook: Outlook, cell: Cell, heights: [Height]) -> List<Cell> {
  claim every truth: List<Option> {
    if outlook.admits(truth) {
      result.size <= range_list(0, truth.size).count(
        other => other != cell and takes_one_of(outlook, truth, ring_of(cell), heights, other)
      )
    }
  }

  var takers = List<Cell>()
  for next in 0..outlook.rosette.cell_count {
    invariant every truth: List<Option> {
      if outlook.admits(truth) {
        takers.size <= range_list(0, next).count(
          other => other != cell and takes_one_of(outlook, truth, ring_of(cell), heights, other)
        )
      }
    }

    if is_taker(outlook, cell, heights, next) { takers.push(next) }
  }

  takers
}

fn is_taker(outlook: Outlook, cell: Cell, heights: [Height], other: Cell) -> Bool {
  require other < outlook.rosette.cell_count
  claim every truth: List<Option> {
    if result and outlook.admits(truth) {
      other != cell and takes_one_of(outlook, truth, ring_of(cell), heights, other)
    }
  }

  other != cell
    and outlook.leaves[other] is none
    and ring_of(other) == ring_of(cell)
    and outlook.heights(other).all(height => heights.has(height))
}

fn are_spoken_for(outlook: Outlook, cell: Cell, stacks: [Stack], takers: [Cell]) -> Bool {
  require cell < outlook.rosette.cell_count
  claim every truth: List<Option> {
    if result and outlook.admits(truth) {
      not stacks.any(stack => stack.height == truth[cell].height)
    }
  } by {
    if result and outlook.admits(truth) {
      none_to_spare(outlook, truth, cell, stacks.map(stack => stack.height), takers)
    }
  }

  heights = stacks.map(stack => stack.height)
  outlook.leaves[cell] is none
    and stacks.all(stack => stack.left == outlook.spare(ring_of(cell), stack.height))
    and takers == takers_of(outlook, cell, heights)
    and takers.size == all_heights.sum(height => if heights.has(height) {
      outlook.spare(ring_of(cell), height)
    } else {
      0
    })
}

fn leads_from(cell: Cell, route: [Cell]) -> Bool {
  claim result == is_route_from(cell, route)

  for at, next in route {
    if not touches(if at == 0 { cell } else { route[at - 1] }, next) { return false }
  }

  true
}

fn flows_in(options: [List<Option>], cell: Cell, inflow: Inflow) -> Bool {
  require cell < options.size <= 37
  claim every truth: List<Option> {
    if result and is_noted(options, truth) and is_at_rest(truth) { meets(truth[cell], inflow) }
  } by {
    if result and is_noted(options, truth) and is_at_rest(truth) {
      floods(truth, cell, inflow.route, inflow.lowest)
    }
  }

  if inflow.route.any(other => other >= options.size) { return false }
  source = inflow.route.last() else return false
  leads_from(cell, inflow.route)
    and options[source].all(
      it => is_wet(it) and it.level >= inflow.lowest and inflow.levels.has(it.level)
    )
    and inflow.route.all(other => options[other].all(it => is_wet(it) or it.height < inflow.lowest))
}

fn flows_out(options: [List<Option>], cell: Cell, outflow: Outflow) -> Bool {
  require cell < options.size <= 37
  claim every truth: List<Option> {
    if result and is_noted(options, truth) and is_at_rest(truth) {
      not is_wet(truth[cell]) or truth[cell].level <= outflow.ceiling
    }
  } by {
    if result and is_noted(options, truth) and is_at_rest(truth) {
      drains(truth, cell, outflow.route, outflow.ceiling)
    }
  }

  if outflow.route.any(other => other >= options.size) { return false }
  end = outflow.route.last() else return false
  leads_from(cell, outflow.route)
    and options[end].all(it => it.level <= outflow.ceiling)
    and outflow.route.all(
      other => options[other].all(it => is_wet(it) or it.height <= outflow.ceiling)
    )
}

fn is_walled(outlook: Outlook, options: [List<Option>], basin: Basin, gap: Cell? = none) -> Bool {
  require options.size == outlook.rosette.cell_count
  claim every truth: List<Option> {
    if result and is_noted(options, truth) { is_closed(outlook.rosette, truth, basin, gap) }
  }

  if basin.cells.any(cell => cell >= options.size) { return false }
  basin.walls.all(wall => options[wall].all(it => it.level > basin.level))
    and basin.cells.all(cell => {
      not outlook.rosette.is_on_rim(cell)
        and outlook.neighbors[cell].all(
          next => basin.cells.has(next) or basin.walls.has(next) or next == gap
        )
    })
}

// The options that are left after a chain, or none if one of its links doesn't follow from those
// before.
pub fn follow(outlook: Outlook, links: [Link]) -> List<List<Option>>? {
  claim every truth: List<Option> {
    if result is not none and outlook.admits(truth) {
      every link in links { is_true(link, truth) }
    }
  }

  var options = outlook.options()
  for at, link in links {
    invariant every truth: List<Option> {
      if outlook.admits(truth) {
        is_noted(options, truth) and every done in 0..at { is_true(links[done], truth) }
      }
    }

    if not holds(outlook, options, link) { return none }
    options[link.cell].retain(option => link.reason.allows(option.height, option.level))
  }

  options
}

// Whether the links leave the cell no level for a leaf of this height.
pub fn rules_out(outlook: Outlook, links: [Link], cell: Cell, height: Height) -> Bool {
  require cell < outlook.rosette.cell_count
  claim every truth: List<Option> {
    if result and outlook.admits(truth) and (every link in links { is_true(link, truth) }) {
      truth[cell].height != height
    }
  }

  outlook.levels(cell, height).all(level => {
    links.any(link => link.cell == cell and not link.reason.allows(height, level))
  })
}

// A chain that has passed the check, and what it does to the choices of its last link's cell.
pub type Deduction {
  pub readonly cell: Cell,
  pub readonly links: List<Link>,
  pub readonly ruled_out: List<Height>,
  pub readonly remaining: List<Height>,
}

// It's none unless each link follows, and they rule something out at a bare cell.
pub fn conclude(outlook: Outlook, take links: List<Link>) -> Deduction? {
  claim if result is some(deduction) { deduction.follows_from(outlook) }

  cell = (try links.last()).cell
  ruled_out = outlook.choices[cell].filter(height => rules_out(outlook, links, cell, height))
  if outlook.leaves[cell] is not none or ruled_out.is_empty() or follow(outlook, links) is none {
    return none
  }

  remaining = outlook.choices[cell].filter(height => not ruled_out.has(height))
  Deduction { cell, links, ruled_out, remaining }
}

// The other cells that the chain goes by, once each.
pub fn Deduction.grounds(self) -> List<Cell> {
  cells = @links.flat_map(link => [link.cell] + link.reason.grounds())
  Set.of(cells.filter(cell => cell != @cell)).keys()
}
