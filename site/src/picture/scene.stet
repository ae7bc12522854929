// All that one frame of the picture shows.
import ./layout { Point, center }
import ../rules/attempt { Attempt }
import ../rules/findings { Finding, Outcome }
import ../rules/rosette { Cell, Ring }

const seconds_to_fill = 2.2

pub data Scene {
  attempt: Attempt,
  // How tall each leaf is drawn, which is 0 for a bare cell.
  heights: List<F64>,
  // How deep the water in each cell will be once the pools are full, and how full they are so far.
  depths: List<Int>,
  fullness: F64,
  // The routes by which full pools overflow.
  overflows: List<List<Cell>>,
  // How hard it's raining, from 0 to 1.
  shower: F64,
  // How each clue has turned out, once the rain is over.
  outcomes: List<Outcome?>,
  // This rises to 1 when the plant is raised. The labels fade, and the tadpoles swim free.
  joy: F64,
  // The cell that a hint is about, and its escape if it has one.
  traced: Cell?,
  trace: Finding?,
  // The cell that a step is about, and those that its reason rests on.
  stepped: Cell?,
  grounds: List<Cell>,
  selected: Cell?,
  // The ring that the leaf in the player's hand belongs to.
  open_ring: Ring?,
  seconds: F64,
}

// Every pool is short of full by the same amount, which keeps each one's surface flat.
pub fn Scene.depth(self, cell: Cell) -> F64 {
  shortfall = (1.0 - @fullness) * F64(@depths.max() else 0)
  max(F64(@depths[cell]) - shortfall, 0.0)
}

// The middle of the cell's water, or of its leaf if it's dry.
pub fn Scene.surface(self, cell: Cell) -> Point {
  center(@attempt.puzzle.rosette, cell, @heights[cell] + @depth(cell))
}

// Holds the scene back toward the one before it, so that things grow and fill instead of jumping.
pub fn Scene.ease_from(edit self, before: Scene, seconds: F64) {
  is_same_plant = before.attempt.puzzle == @attempt.puzzle
  for cell in 0..@heights.size {
    from = if is_same_plant { before.heights[cell] } else { 0.0 }
    @heights[cell] += (from - @heights[cell]) * (-12.0 * seconds).exp()
  }

  @shower += (before.shower - @shower) * (-4.0 * seconds).exp()
  @joy = min(@joy, before.joy + seconds * 1.5)
  if is_same_plant {
    @fullness = min(@fullness, before.fullness + seconds / seconds_to_fill)
  }
}
