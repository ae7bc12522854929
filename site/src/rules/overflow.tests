import ./plants { Plant }
import ./puzzle { all_grown }

fn overflows_of(plant: Plant) -> List<List<Cell>> {
  puzzle = plant.puzzle()
  overflows(puzzle.rosette, all_grown(puzzle.answer))
}

test "a pool overflows by its spillway" { expect overflows_of(:on_trail(4)) == [[0, 4, 14]] }

test "an upper pool overflows through a lower one" {
  routes = overflows_of(:on_trail(8))
  expect routes.map(route => route[1]) == [0, 13]
  expect routes[0].last() == 13
}

expect overflows(:small, all_grown([3, 3, 3, 3, 3, 3, 3])).is_empty()

test "an overflow doesn't climb out of a lower pool over a taller leaf" {
  // The heart is at 4, and spills into a pool at 3 that leaves by a leaf of 3.
  expect overflows_of(:on_trail(15))[0] == [1, 0, 3, 11, 25]
}
