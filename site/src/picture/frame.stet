// Paints a scene, from the back of the picture to the front.
import browser
import ./foliage
import ./frog
import ./labels { Label }
import ./layout { Point, board_size, cell_radius, label_scale, perch }
import ./leaves
import ./pools
import ./scene { Scene }
import ./shapes { Pen, outline_hexagon, stroke_with }
import ./shower
import ./streams
import ./tadpoles
import ../rules/rosette { Cell, Rosette, ring_of }

// The foliage is slow to paint and never moves, so it has a canvas of its own, behind the scene's.
pub fn paint_backdrop(pen: Pen, rosette: Rosette) {
  _ = start_over(pen)
  foliage.paint(pen, rosette)
}

// Wipes the canvas, and returns its size in the board's units. The board is the largest square that
// fits in its middle, as it is in board.css.
fn start_over(pen: Pen) -> (F64, F64) {
  (width, height) = (F64(pen.canvas.width), F64(pen.canvas.height))
  scale = min(width, height) / board_size
  pen.set_transform(1, 0, 0, 1, 0, 0)
  pen.clear_rect(0, 0, width, height)
  pen.set_transform(scale, 0, 0, scale, width / 2.0, height / 2.0)
  pen.line_cap = :round
  pen.line_join = :round
  (width / scale, height / scale)
}

pub fn paint(pen: Pen, scene: Scene) {
  (width, height) = start_over(pen)
  rosette = scene.attempt.puzzle.rosette
  for cell in rosette.reading_order() {
    paint_cell(pen, scene, cell)
    paint_highlight(pen, scene, cell)
  }

  frog.paint(pen, perch(rosette), scene.joy, scene.seconds)
  if scene.trace is some(finding) {
    streams.paint_trace(pen, scene, finding)
  } else if scene.fullness == 1.0 {
    for route in scene.overflows { streams.paint_overflow(pen, scene, route) }
  }

  if scene.stepped is some(stepped) { outline_step(pen, scene, stepped) }

  // Labels go over the whole plant, so that a tall leaf never hides the one behind it.
  pen.global_alpha = 1.0 - scene.joy
  labels.paint(
    pen,
    rosette.cells().map(cell => label_of(scene, cell)),
    label_scale(rosette),
    scene.seconds,
  )
  pen.global_alpha = scene.joy
  if scene.joy > 0.0 { paint_swimmers(pen, scene) }
  pen.global_alpha = 1.0
  shower.paint(pen, width, height, scene.shower, scene.seconds)
}

fn paint_cell(pen: Pen, scene: Scene, cell: Cell) {
  puzzle = scene.attempt.puzzle
  (surface, radius) = (scene.surface(cell), cell_radius(puzzle.rosette))
  leaves.paint(pen, puzzle.rosette, cell, scene.heights[cell])
  if scene.depth(cell) > 0.0 {
    pools.paint(pen, surface, radius, scene.depth(cell))
    ripples = if scene.shower > 0.3 { 4 } else { 1 }
    pools.paint_ripples(pen, surface, radius, cell, scene.seconds, ripples)
  }
}

// Outlines the cells that matter just now, and shades those that a hint or a step has no use for.
fn paint_highlight(pen: Pen, scene: Scene, cell: Cell) {
  puzzle = scene.attempt.puzzle
  (surface, radius) = (scene.surface(cell), cell_radius(puzzle.rosette))
  if scene.traced == cell {
    outline_hexagon(pen, surface, radius * 0.9)
    stroke_with(pen, "white", 6.0)
  } else if scene.trace is some(finding) and not finding.escape.route.has(cell) {
    shade(pen, surface, radius)
  } else if scene.stepped is some(stepped) and stepped != cell and not scene.grounds.has(cell) {
    shade(pen, surface, radius)
  }

  if scene.selected == cell {
    outline_hexagon(pen, surface, radius * 0.9)
    stroke_with(pen, "rgb(6 20 15 / 0.6)", 13.0)
    stroke_with(pen, "#fff3b0", 7.0)
  } else if scene.open_ring == ring_of(cell) and not puzzle.is_rooted[cell] {
    outline_hexagon(pen, surface, radius * 0.9)
    stroke_with(pen, "rgb(255 243 176 / 0.8)", 4.0)
  }
}

fn shade(pen: Pen, surface: Point, radius: F64) {
  outline_hexagon(pen, surface, radius)
  pen.fill_style = "rgb(6 20 15 / 0.35)"
  pen.fill()
}

// These go over the whole plant, so that a tall leaf doesn't hide the outline behind it.
fn outline_step(pen: Pen, scene: Scene, stepped: Cell) {
  radius = cell_radius(scene.attempt.puzzle.rosette)
  for cell in scene.grounds {
    outline_hexagon(pen, scene.surface(cell), radius * 0.9)
    stroke_with(pen, "rgb(6 20 15 / 0.6)", 11.0)
    stroke_with(pen, "white", 6.0)
  }

  outline_hexagon(pen, scene.surface(stepped), radius * 0.9)
  stroke_with(pen, "rgb(6 20 15 / 0.6)", 18.0)
  stroke_with(pen, "#ff9de2", 12.0)
}

// Each tadpole swims between its own cell and a wet one next to it, if there is one.
fn paint_swimmers(pen: Pen, scene: Scene) {
  puzzle = scene.attempt.puzzle
  for cell in puzzle.clue_cells() {
    if puzzle.clues[cell] == 0 { continue }
    pool = puzzle.rosette.neighbors(cell).filter(other => scene.depths[other] > 0)
    away = pool.get(cell % max(pool.size, 1)) else cell
    seconds = scene.seconds + F64(cell) * 1.7
    tadpoles.paint_swimming(
      pen,
      scene.surface(cell),
      scene.surface(away),
      cell_radius(puzzle.rosette),
      seconds,
    )
  }
}

fn label_of(scene: Scene, cell: Cell) -> Label {
  puzzle = scene.attempt.puzzle
  Label {
    at: scene.surface(cell),
    height: scene.attempt.leaves[cell],
    is_rooted: puzzle.is_rooted[cell],
    clue: puzzle.clues[cell],
    is_met: scene.outcomes[cell].map(outcome => outcome == :met),
    marks: scene.attempt.visible_marks(cell),
  }
}
