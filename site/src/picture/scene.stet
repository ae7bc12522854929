// Paints one frame, from the back of the picture to the front.
import browser
import ./foliage
import ./labels { Label }
import ./layout { board_size, cell_radius, center }
import ./leaves
import ./shapes { Pen }
import ../rules/attempt { Attempt }

pub data Scene {
  attempt: Attempt,
  // How tall each leaf is drawn, which is 0 for a bare cell.
  heights: List<F64>,
  seconds: F64,
}

// The board is the largest square that fits in the middle of the canvas, as it is in board.css.
pub fn paint(pen: Pen, width: F64, height: F64, scene: Scene) {
  scale = min(width, height) / board_size
  pen.reset()
  pen.translate(width / 2.0, height / 2.0)
  pen.scale(scale, scale)
  pen.line_cap = :round
  pen.line_join = :round

  rosette = scene.attempt.puzzle.rosette
  foliage.paint(pen, rosette, scene.seconds)
  for cell in rosette.reading_order() { leaves.paint(pen, rosette, cell, scene.heights[cell]) }
  paint_labels(pen, scene)
}

// Labels go over everything else, so that a tall leaf never hides the one behind it.
fn paint_labels(pen: Pen, scene: Scene) {
  puzzle = scene.attempt.puzzle
  for cell in puzzle.rosette.cells() {
    label = Label {
      height: scene.attempt.leaves[cell],
      is_rooted: puzzle.is_rooted[cell],
      clue: puzzle.clues[cell],
    }

    at = center(puzzle.rosette, cell, scene.heights[cell])
    labels.paint(pen, label, at, cell_radius(puzzle.rosette), scene.seconds + F64(cell))
  }
}
