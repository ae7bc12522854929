import ./plants { Plant }
import ./puzzle { all_grown }

fn overflows_of(plant: Plant) -> List<List<Cell>> {
  puzzle = plant.puzzle()
  overflows(puzzle.rosette, all_grown(puzzle.answer))
}

test "a pool overflows by its spillway" { expect overflows_of(:on_trail(4)) == [[0, 4, 14]] }

test "an upper pool overflows through a lower one" {
  routes = overflows_of(:on_trail(8))
  expect routes.map(route => route[1]) == [0, 13]
  expect routes[0].last() == 13
}

expect overflows(:small, all_grown([3, 3, 3, 3, 3, 3, 3])).is_empty()

test "an overflow doesn't climb out of a lower pool over a taller leaf" {
  // The heart is at 4, and spills into a pool at 3 that leaves by a leaf of 3.
  expect overflows_of(:on_trail(15))[0] == [1, 0, 3, 11, 25]
}

test "two pools that spill onto the same leaf each have a stream" {
  expect overflows_of(:on_trail(14)).filter(route => route[1] == 7) == [[6, 7, 19], [8, 7, 19]]
}

test "every pool has a stream, and the water of every wet cell leaves by one" (
  rosette: Rosette,
  heights: [Height; 37],
) {
  leaves = all_grown(heights[..rosette.cell_count])
  depths = water.depths(rosette, leaves)
  routes = overflows(rosette, leaves)

  // Each pool is named by the lowest number among its cells.
  var pools = rosette.cells()
  for _ in 0..pools.size {
    for cell in rosette.cells().filter(cell => depths[cell] > 0) {
      for other in rosette.neighbors(cell) {
        if depths[other] > 0 { pools[cell] = min(pools[cell], pools[other]) }
      }
    }
  }

  spills = routes.map(route => (pools[route[0]], route[1]))
  expect Set.of(spills).size == spills.size
  for cell, found in water.lowest_escapes(rosette, leaves) {
    if depths[cell] == 0 { continue }
    expect found?.route.first_where(other => depths[other] == 0) is some(lip)
      and spills.has((pools[cell], lip))
  }
}
