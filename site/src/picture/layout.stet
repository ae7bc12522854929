// Where things are in the picture. The plant is seen from above and a little in front, so a taller
// leaf is drawn higher up. Lengths are in thousandths of the board, a square with the heart at its
// center.
import ../rules/rosette { Cell, Rosette, spot_of }

pub const board_size = 1000.0

// How much the view flattens a circle that lies on the ground.
pub const tilt = 0.88

// Half the width of a hexagon whose corners are 1 from its center.
pub const half_width = 0.8660254

pub data Point { x: F64, y: F64 }

pub fn Point.toward(self, other: Point, share: F64) -> Point {
  Point { x: @x + (other.x - @x) * share, y: @y + (other.y - @y) * share }
}

// From a cell's center to one of its corners.
pub table cell_radius(rosette: Rosette) -> F64 {
  :small  => 126.0
  :medium => 92.0
  :large  => 76.0
}

// The cells of a large rosette are small, so their labels take up more of them.
pub fn label_scale(rosette: Rosette) -> F64 { max(cell_radius(rosette), 86.0) / 100.0 }

// Where a clue's tick or cross goes, from the middle of its cell and before that scaling. It's
// straight above the tag, which is between the labels of the two cells behind, at any height.
pub const verdict_at = Point { x: 0.0, y: -72.0 }

// Pencil marks are in a row across the middle of a bare cell, and its clue moves up to make room.
// Any lower, and they'd meet the labels of tall leaves in front.
pub const marks_y = -10.0
pub const clue_lift = 24.0

// How much of the row's width each mark gets. The widest row leaves a gap before the next cell's.
pub fn mark_pitch(count: Int) -> F64 { min(30.0, 134.0 / F64(count)) }

pub fn mark_size(count: Int) -> F64 { min(36.0, mark_pitch(count) * 1.45) }

// How far up the picture one step of height goes.
pub fn rise(rosette: Rosette) -> F64 { cell_radius(rosette) * 0.095 }

pub fn center(rosette: Rosette, cell: Cell, height: F64) -> Point {
  spot = spot_of(cell)
  radius = cell_radius(rosette)
  Point {
    x: F64(spot.column) * half_width * radius,
    y: F64(spot.row) * 1.5 * tilt * radius - (height - 3.0) * rise(rosette),
  }
}

// The direction from the heart to a cell, along the ground.
pub fn bearing(cell: Cell) -> F64 {
  spot = spot_of(cell)
  (F64(spot.row) * 1.5).atan2(F64(spot.column) * half_width)
}

// Where the frog sits, which is clear of the rim and inside the board.
pub table perch(rosette: Rosette) -> Point {
  :small  => Point { x: 355.0, y: 270.0 }
  :medium => Point { x: 385.0, y: 320.0 }
  :large  => Point { x: 405.0, y: 375.0 }
}
