// The shape of a plant: rings of hexagonal cells around a heart.
//
// Cells are numbered along a spiral that starts at the heart. So each ring is a run of numbers, and
// a small rosette is just the start of a large one.

pub type Cell = Int where 0 <= it < 37
pub type Ring = Int where 0 <= it <= 3

pub table Rosette | rim: Ring | cell_count: Int {
  small           | 1         | 7
  medium          | 2         | 19
  large           | 3         | 37
}

// Columns are half a cell wide, so the cells of one row are two columns apart.
pub data Spot { column: Int, row: Int }

const spots: [(Int, Int)] = [
  (0, 0),
  (1, -1), (2, 0), (1, 1), (-1, 1), (-2, 0), (-1, -1),
  (0, -2), (2, -2), (3, -1), (4, 0), (3, 1), (2, 2),
  (0, 2), (-2, 2), (-3, 1), (-4, 0), (-3, -1), (-2, -2),
  (-1, -3), (1, -3), (3, -3), (4, -2), (5, -1), (6, 0), (5, 1), (4, 2), (3, 3),
  (1, 3), (-1, 3), (-3, 3), (-4, 2), (-5, 1), (-6, 0), (-5, -1), (-4, -2), (-3, -3),
]

pub fn spot_of(cell: Cell) -> Spot { Spot { column: spots[cell].0, row: spots[cell].1 } }

pub table ring_of(cell: Cell) -> Ring {
  0      => 0
  1..=6  => 1
  7..=18 => 2
  else   => 3
}

// How many steps it takes to get from one cell to another.
pub fn distance(a: Cell, b: Cell) -> Int {
  rows = (spot_of(a).row - spot_of(b).row).abs()
  columns = (spot_of(a).column - spot_of(b).column).abs()
  max(rows, (rows + columns) / 2)
}

pub fn touches(a: Cell, b: Cell) -> Bool { distance(a, b) == 1 }

claim every cell: Cell { ring_of(cell) == distance(0, cell) }
claim every cell in 1..37 { touches(cell - 1, cell) }

// The cells are the spots of a hexagonal grid that are within three steps of the heart, once each.
claim every a: Cell, b: Cell { (spot_of(a) == spot_of(b)) == (a == b) }

claim every row in -3..4 {
  every column in -6..7 {
    (any cell: Cell { spots[cell] == (column, row) })
      == ((column + row) % 2 == 0 and column.abs() + row.abs() <= 6)
  }
}

// A cell touches those beside it in its row, and those half a cell away in the next rows.
claim every a: Cell, b: Cell {
  touches(a, b)
    == (((spots[a].0 - spots[b].0).abs(), (spots[a].1 - spots[b].1).abs()) is (2, 0) | (1, 1))
}

// A rosette is made of whole rings, and its rim is the cells that lack one of their six neighbors.
claim every rosette: Rosette, cell: Cell {
  (cell < rosette.cell_count) == (ring_of(cell) <= rosette.rim)
}

const is_rim_the_edge: Bool = Rosette.all.all(rosette => {
  rosette.cells().all(cell => rosette.is_on_rim(cell) == (rosette.neighbors(cell).size < 6))
})

claim is_rim_the_edge

pub fn Rosette.is_on_rim(self, cell: Cell) -> Bool { ring_of(cell) == @rim }

pub fn Rosette.cells(self) -> List<Cell> { List.filled_by(@cell_count, cell => Cell(cell)) }

pub fn Rosette.cells_of(self, ring: Ring) -> List<Cell> {
  @cells().filter(cell => ring_of(cell) == ring)
}

pub fn Rosette.neighbors(self, cell: Cell) -> List<Cell> {
  @cells().filter(other => touches(cell, other))
}

// The cells from left to right and from top to bottom, which is also from back to front.
pub fn Rosette.reading_order(self) -> List<Cell> {
  @cells().sorted_by(cell => (spot_of(cell).row, spot_of(cell).column))
}

pub type Direction = left | right | up | down

// The next cell in a direction, or the same one at the plant's edge. No cell is straight above
// another, so up and down zigzag, in such a way that one undoes the other.
pub fn Rosette.step(self, from: Cell, direction: Direction) -> Cell {
  Spot { column, row } = spot_of(from)
  lean = if row % 2 == 0 { 1 } else { -1 }
  (across, down) = match direction {
    :left => (-2, 0)
    :right => (2, 0)
    :up => (lean, -1)
    :down => (lean, 1)
  }

  in_row = @neighbors(from).filter(cell => spot_of(cell).row == row + down)
  in_row.first_where(cell => spot_of(cell).column == column + across)
    else if down == 0 { from } else { in_row.first() else from }
}
