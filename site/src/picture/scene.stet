// Paints one frame, from the back of the picture to the front.
import browser
import ./foliage
import ./labels { Label }
import ./layout { Point, board_size, cell_radius, center }
import ./leaves
import ./shapes { Pen, outline_hexagon, stroke_with }
import ../rules/attempt { Attempt }
import ../rules/rosette { Cell, Ring }

pub data Scene {
  attempt: Attempt,
  // How tall each leaf is drawn, which is 0 for a bare cell.
  heights: List<F64>,
  selected: Cell?,
  // The ring that the leaf in the player's hand belongs to.
  open_ring: Ring?,
  seconds: F64,
}

// The board is the largest square that fits in the middle of the canvas, as it is in board.css.
pub fn paint(pen: Pen, width: F64, height: F64, scene: Scene) {
  scale = min(width, height) / board_size
  pen.reset()
  pen.translate(width / 2.0, height / 2.0)
  pen.scale(scale, scale)
  pen.line_cap = :round
  pen.line_join = :round

  rosette = scene.attempt.puzzle.rosette
  foliage.paint(pen, rosette, scene.seconds)
  for cell in rosette.reading_order() { leaves.paint(pen, rosette, cell, scene.heights[cell]) }
  paint_highlights(pen, scene)
  paint_labels(pen, scene)
}

fn Scene.top_of(self, cell: Cell) -> Point { center(@attempt.puzzle.rosette, cell, @heights[cell]) }

fn paint_highlights(pen: Pen, scene: Scene) {
  puzzle = scene.attempt.puzzle
  radius = cell_radius(puzzle.rosette)
  if scene.open_ring is some(ring) {
    for cell in puzzle.rosette.cells_of(ring) {
      if puzzle.is_rooted[cell] { continue }
      outline_hexagon(pen, scene.top_of(cell), radius * 0.9)
      stroke_with(pen, "rgb(255 240 170 / 0.8)", 5.0)
    }
  }

  if scene.selected is some(cell) {
    outline_hexagon(pen, scene.top_of(cell), radius * 0.96)
    stroke_with(pen, "rgb(6 20 15 / 0.6)", 13.0)
    stroke_with(pen, "#fff3b0", 7.0)
  }
}

// Labels go over everything else, so that a tall leaf never hides the one behind it.
fn paint_labels(pen: Pen, scene: Scene) {
  puzzle = scene.attempt.puzzle
  for cell in puzzle.rosette.cells() {
    label = Label {
      height: scene.attempt.leaves[cell],
      is_rooted: puzzle.is_rooted[cell],
      clue: puzzle.clues[cell],
    }

    at = scene.top_of(cell)
    labels.paint(pen, label, at, cell_radius(puzzle.rosette), scene.seconds + F64(cell))
  }
}

// Holds the scene back toward the one before it, so that leaves grow and shrink instead of jumping.
pub fn Scene.ease_from(edit self, before: Scene, seconds: F64) {
  is_same_plant = before.attempt.puzzle == @attempt.puzzle
  lag = (-12.0 * seconds).exp()
  for cell in 0..@heights.size {
    from = if is_same_plant { before.heights[cell] } else { 0.0 }
    @heights[cell] += (from - @heights[cell]) * lag
  }
}
