test "each ring has six more cells than the one inside it" {
  expect [0, 1, 2, 3].map(ring => Rosette.large.cells_of(ring).size) == [1, 6, 12, 18]
}

test "no two cells share a spot" { expect Set.of(Rosette.large.cells().map(spot_of)).size == 37 }

test "a cell has fewer than six neighbors just when it's on the rim" (rosette: Rosette) {
  for cell in rosette.cells() {
    expect (rosette.neighbors(cell).size < 6) == rosette.is_on_rim(cell)
    expect rosette.neighbors(cell).size <= 6
  }
}

expect Rosette.medium.neighbors(1) == [0, 2, 6, 7, 8, 9]
expect Rosette.medium.neighbors(8) == [1, 7, 9]
expect Rosette.small.reading_order() == [6, 1, 5, 0, 2, 4, 3]

expect Direction.all.map(direction => Rosette.medium.step(0, direction)) == [5, 2, 1, 3]
expect Rosette.medium.step(1, :down) == 0 and Rosette.medium.step(1, :up) == 7
expect Rosette.medium.step(10, :right) == 10 and Rosette.medium.step(7, :up) == 7
expect Rosette.medium.step(10, :up) == 9
