// Grows new puzzles. The same seed always gives the same one, so a link can name it.
import random { Rng }
import ./answers { is_playable }
import ./deduction { is_deducible }
import ./puzzle { Puzzle, all_grown }
import ./rosette { Cell, Rosette }
import ./routes { Height, tallest }
import ./water

const changes_per_ring = 40
const seedlings = 3
const fewest_tadpoles = 3

// Of a few seedlings, this keeps the one that leaves the player most to decide.
pub fn grow(rosette: Rosette, seed: Int) -> Puzzle {
  claim result.rosette == rosette and is_playable(result)

  var rng = random.new(seed)
  var puzzles = List<Puzzle>()
  while puzzles.size < seedlings {
    var puzzle = Puzzle(rosette, shape_plant(rosette, edit rng))
    if puzzle.tadpole_count() < fewest_tadpoles { continue }
    choose_rooted_leaves(edit puzzle, edit rng)
    thin_out_clues(edit puzzle, edit rng)
    puzzles.push(puzzle)
  }

  puzzles.max_by(decisions) else panic("there's a seedling")
}

// Once the other leaves of a ring are placed, those of its commonest height take no thought.
fn decisions(puzzle: Puzzle) -> Int {
  var count = 0
  for ring in 1..=puzzle.rosette.rim {
    supply = puzzle.supply(ring)
    count += supply.size
      - (supply.map(height => supply.count(other => other == height)).max() else 0)
  }

  count
}

// Starts from a bowl, and keeps each random change that leaves the plant no less appealing.
fn shape_plant(rosette: Rosette, edit rng: Rng) -> List<Height> {
  var heights = List<Height>()
  for cell in rosette.cells() {
    heights.push(if rosette.is_on_rim(cell) { rng.between(4, tallest) } else { rng.between(1, 3) })
  }

  var best = appeal(rosette, heights)
  for _ in 0..changes_per_ring * rosette.rim {
    var changed = heights
    changed[rng.below(heights.size)] = rng.between(1, tallest)
    score = appeal(rosette, changed)
    if score >= best { (heights, best) = (changed, score) }
  }

  heights
}

// A good plant has pools at several levels and of several depths, over about half of its inside.
// Some of them overflow across the plant, and not straight over the rim.
fn appeal(rosette: Rosette, heights: [Height]) -> Int {
  depths = water.depths(rosette, all_grown(heights))
  wet = rosette.cells().filter(cell => depths[cell] > 0)
  inside = rosette.cells().count(cell => not rosette.is_on_rim(cell))
  levels = Set.of(wet.map(cell => heights[cell] + depths[cell]))
  kinds_of_depth = Set.of(wet.map(cell => depths[cell]))
  3 * min(levels.size, rosette.rim)
    + 2 * min(kinds_of_depth.size, 3)
    + 2 * min(spillways(rosette, heights).size, rosette.rim)
    - 2 * (wet.size - (inside + 1) / 2).abs()
}

// The dry cells inside the rim that some pool's overflow runs across.
fn spillways(rosette: Rosette, heights: [Height]) -> List<Cell> {
  escapes = water.lowest_escapes(rosette, all_grown(heights)).filter_map(found => found)
  overflows = escapes.filter(escape => escape.barrier > heights[escape.route[0]])
  rosette.cells().filter(cell => {
    not rosette.is_on_rim(cell)
      and escapes[cell].barrier == heights[cell]
      and overflows.any(escape => escape.route.has(cell))
  })
}

// Frees every leaf that the player could work out. The heart stays rooted, since a ring of one
// leaves nothing to decide.
fn choose_rooted_leaves(edit puzzle: Puzzle, edit rng: Rng) {
  claim puzzle.rosette == old puzzle.rosette and is_playable(puzzle)

  for cell in 0..puzzle.rosette.cell_count {
    invariant puzzle.rosette == old puzzle.rosette
      and every done in 0..cell { puzzle.is_rooted[done] }

    puzzle.set_rooted(cell, true)
  }

  for cell in shuffled(puzzle.rosette.cells()[1..], edit rng) {
    invariant puzzle.rosette == old puzzle.rosette and is_playable(puzzle)

    var freer = puzzle
    freer.set_rooted(cell, false)
    if is_deducible(freer) { puzzle = freer }
  }
}

// Removes the dry marks that aren't needed, except on spillways, and now and then a tadpole.
fn thin_out_clues(edit puzzle: Puzzle, edit rng: Rng) {
  proved require is_playable(puzzle)
  claim puzzle.rosette == old puzzle.rosette and is_playable(puzzle)

  kept = spillways(puzzle.rosette, puzzle.answer)
  for cell in shuffled(puzzle.clue_cells(), edit rng) {
    is_spare = if puzzle.clues[cell] == 0 {
      not kept.has(cell)
    } else {
      puzzle.tadpole_count() > 2 * puzzle.rosette.rim and rng.chance(0.3)
    }

    if not is_spare { continue }
    var plainer = puzzle
    plainer.remove_clue(cell)
    if is_deducible(plainer) { puzzle = plainer }
  }
}

fn shuffled(cells: [Cell], edit rng: Rng) -> List<Cell> { rng.sample(cells, cells.size) }
