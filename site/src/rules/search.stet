// Looks for reasons. All that's found here is checked by reasons.stet before it's shown.
import ./attempt { Stack }
import ./deduction { Option }
import ./outlook { Outlook }
import ./reasons {
  Basin, Deduction, Inflow, Link, Outflow, Reason, conclude, follow, is_wet, rules_out, takers_of,
}
import ./rosette { Cell, ring_of }
import ./routes { Height, all_heights, tallest }

// The single reason that rules out most at a bare cell, and of those the one with fewest grounds.
pub fn single_reason(outlook: Outlook, cell: Cell) -> Deduction? {
  claim if result is some(deduction) { deduction.follows_from(outlook) }

  found = supply_reasons(outlook, cell) + water_reasons(outlook, bounds_of(outlook.options()), cell)
  checked(outlook, try strongest(outlook, [], cell, found))
}

// Marks hold only heights, so what's known of the water on a cell with no clue has to be worked out
// afresh. This gathers such links, a round at a time, until they rule out a height somewhere. It
// returns a chain for each cell where they do.
pub fn chains(outlook: Outlook) -> List<Deduction> {
  claim every deduction in result { deduction.follows_from(outlook) }

  var links = List<Link>(), options = outlook.options()
  loop {
    (bounds, known) = (bounds_of(options), links.size)
    for cell in outlook.rosette.cells() {
      if outlook.depths[cell] is not none { continue }
      found = water_reasons(outlook, bounds, cell).filter(reason => reason is not :leak(_, _))
      while most_telling(found, options[cell]) is some(reason) {
        options[cell].retain(option => reason.allows(option.height, option.level))
        links.push(Link { cell, reason })
      }
    }

    cells = outlook.bare_cells().filter(cell => ended(outlook, links, cell) is not none)
    if not cells.is_empty() or links.size == known {
      return cells.map(cell => shortened(outlook, links, cell))
    }
  }
}

// The reason that leaves fewest of the options, unless none of them would remove any.
fn most_telling(found: [Reason], options: [Option]) -> Reason? {
  scored = found.map(reason => (options.count(it => reason.allows(it.height, it.level)), reason))
  (count, reason) = try scored.min_by(((count, reason)) => (count, reason.grounds().size))
  if count == options.size { none } else { reason }
}

fn ended(outlook: Outlook, chain: [Link], cell: Cell) -> List<Link>? {
  bounds = bounds_of(try follow(outlook, chain))
  strongest(outlook, chain, cell, water_reasons(outlook, bounds, cell))
}

// Drops each link that the cell can do without.
fn shortened(outlook: Outlook, links: [Link], cell: Cell) -> Deduction {
  claim result.follows_from(outlook)

  var chain: List<Link> = links
  for at in reverse 0..links.size {
    link = chain.remove(at)
    if ended(outlook, chain, cell) is none { chain.insert(at, link) }
  }

  checked(outlook, ended(outlook, chain, cell) else panic("no link that's needed was dropped"))
}

// Ends a chain with the best of the reasons, unless none of them would rule anything out.
fn strongest(outlook: Outlook, chain: [Link], cell: Cell, found: [Reason]) -> List<Link>? {
  scored = found.map(reason => {
    links = chain.filter(link => link.cell == cell) + [Link { cell, reason }]
    (outlook.choices[cell].count(height => rules_out(outlook, links, cell, height)), reason)
  })

  (count, reason) = try scored.min_by(((count, reason)) => (-count, reason.grounds().size))
  if count == 0 { none } else { chain + [Link { cell, reason }] }
}

fn checked(outlook: Outlook, take links: List<Link>) -> Deduction {
  claim result.follows_from(outlook)

  conclude(outlook, links) else panic("a reason that's found passes the check")
}

// Tries every set of the stacks that are left, along with any marked ones that have run out.
fn supply_reasons(outlook: Outlook, cell: Cell) -> List<Reason> {
  stacks = all_heights.map(height => Stack { height, left: outlook.spare(ring_of(cell), height) })
  var sets = List.filled(
    1,
    stacks.filter(stack => stack.left == 0 and outlook.choices[cell].has(stack.height)),
  )
  for stack in stacks {
    if stack.left > 0 { sets.append(sets.map(set => set + [stack])) }
  }

  sets.filter_map(set => {
    takers = takers_of(outlook, cell, set.map(stack => stack.height))
    if takers.size == set.sum(stack => stack.left) {
      some(Reason.spoken_for(set, takers))
    } else {
      none
    }
  })
}

// A summary of a cell's options.
data Bounds {
  lowest: Int,
  highest: Int,
  // The tallest that it could stand dry, or 0 if it's sure to be wet.
  wall: Int,
  wet_levels: List<Height>,
}

fn bounds_of(options: [List<Option>]) -> List<Bounds> {
  options.map(own => {
    var bounds = Bounds { lowest: tallest, highest: 0, wall: 0, wet_levels: [] }
    for option in own {
      bounds.lowest = min(bounds.lowest, option.level)
      bounds.highest = max(bounds.highest, option.level)
      if not is_wet(option) { bounds.wall = max(bounds.wall, option.height) }
    }

    bounds.wet_levels = all_heights.filter(level => own.any(it => is_wet(it) and it.level == level))
    bounds
  })
}

fn water_reasons(outlook: Outlook, bounds: [Bounds], cell: Cell) -> List<Reason> {
  var found: List<Reason> = [:above_tallest]
  found.append(flow_reasons(outlook, bounds, cell))
  for level in 1..tallest { found.append(basin_reasons(outlook, bounds, cell, level)) }
  for neighbor in outlook.neighbors[cell] {
    wall = Height.of(bounds[neighbor].wall) else continue
    found.push(:beside(neighbor, wall, bounds[neighbor].wet_levels))
  }

  found
}

// The pools that reach the cell, and the ways for water to run off it.
fn flow_reasons(outlook: Outlook, bounds: [Bounds], cell: Cell) -> List<Reason> {
  var found = List<Reason>(), shortest: Outflow? = none
  for ceiling in 1..tallest {
    reach = spread(outlook, cell, other => bounds[other].wall <= ceiling)
    others = reach.cells[1..]
    if others.first_where(other => bounds[other].highest <= ceiling) is some(end) {
      outflow = Outflow { route: reach.route_to(end), ceiling }
      found.push(:drain(outflow))
      if shortest is none or (shortest is some(known) and outflow.route.size < known.route.size) {
        shortest = outflow
      }
    }

    for source in others {
      if bounds[source].wall > 0 or bounds[source].lowest != ceiling + 1 { continue }
      inflow = Inflow {
        route: reach.route_to(source),
        lowest: ceiling + 1,
        levels: bounds[source].wet_levels,
      }

      found.push(:pool(inflow))
      if outlook.depths[cell] is none and shortest is some(outflow) {
        found.push(:leak(inflow, outflow))
      }
    }
  }

  found
}

// At one level, the cell may have no way out, or be the only way out for another.
fn basin_reasons(outlook: Outlook, bounds: [Bounds], cell: Cell, level: Height) -> List<Reason> {
  var found = List<Reason>()
  if basin_around(outlook, bounds, cell, level) is some(basin) { found.push(:shut_in(basin)) }
  for neighbor in outlook.neighbors[cell] {
    if bounds[neighbor].lowest > level { continue }
    basin = basin_around(outlook, bounds, neighbor, level, gap: cell) else continue
    source = basin.cells.first_where(other => bounds[other].highest <= level) else continue
    found.push(:only_way(source, basin))
  }

  found
}

// The cells that water at this level might cross without using the gap, unless they reach the rim.
fn basin_around(
  outlook: Outlook,
  bounds: [Bounds],
  from: Cell,
  level: Height,
  gap: Cell? = none,
) -> Basin? {
  cells = spread(outlook, from, other => other != gap and bounds[other].lowest <= level).cells
  if cells.any(cell => outlook.rosette.is_on_rim(cell)) { return none }
  walls = outlook.rosette.cells().filter(other => {
    other != gap and not cells.has(other) and outlook.neighbors[other].any(next => cells.has(next))
  })

  Basin { cells, walls, level }
}

// Some cells, from the nearest to where they were reached from, and the cell before each.
data Reach { cells: List<Cell>, before: List<Cell?> }

fn spread(outlook: Outlook, from: Cell, is_open: fn(Cell) -> Bool) -> Reach {
  var cells: List<Cell> = [from]
  var before: List<Cell?> = List.filled(outlook.rosette.cell_count, none)
  var done = 0
  while cells.get(done) is some(cell) {
    for next in outlook.neighbors[cell] {
      if next != from and before[next] is none and is_open(next) {
        before[next] = cell
        cells.push(next)
      }
    }

    done += 1
  }

  Reach { cells, before }
}

// A shortest route, without the cell that it starts from.
fn Reach.route_to(self, end: Cell) -> List<Cell> {
  var route = List<Cell>(), cell = end
  while @before[cell] is some(earlier) {
    route.insert(0, cell)
    cell = earlier
  }

  route
}
