import ./attempt { Attempt }
import ./samples { pond_with }

// With this leaf in its heart, the pond is plant 4 of the trail.
const heart = (0, 2)

fn ruled_out_by(attempt: Attempt, cell: Cell, reason: Reason) -> List<Height>? {
  conclude(Outlook(attempt), [Link { cell, reason }])?.ruled_out
}

const from_heart = Inflow { route: [0], lowest: 3, levels: [3] }

test "a pool rules out a dry leaf that's too low, and a tadpole at another level" {
  expect ruled_out_by(pond_with([heart]), 4, :pool(from_heart)) == some([1])
  expect ruled_out_by(pond_with([heart]), 1, :pool(from_heart)) == some([3, 5])
  expect ruled_out_by(pond_with([heart]), 6, :pool(from_heart)) is none  // It could be under water.
}

test "a pool isn't believed with the wrong level, from afar, or across what could be a wall" {
  attempt = pond_with([heart])
  expect ruled_out_by(attempt, 4, :pool(Inflow { route: [0], lowest: 4, levels: [4] })) is none
  expect ruled_out_by(attempt, 7, :pool(from_heart)) is none
  expect ruled_out_by(attempt, 7, :pool(Inflow { ..from_heart, route: [6, 0] })) is none
  expect ruled_out_by(pond_with([heart, (6, 1)]), 7, :pool(Inflow { ..from_heart, route: [6, 0] }))
    == some([2])
}

test "a way out is only as low as the tallest leaf that could be on it" {
  expect ruled_out_by(pond_with([heart]), 1, :drain(Outflow { route: [7], ceiling: 4 }))
    == some([3, 5])
  expect ruled_out_by(pond_with([heart]), 1, :drain(Outflow { route: [7], ceiling: 2 })) is none
}

test "a cell is the only way out just when the walls are whole" {
  basin = Basin { cells: [0, 1, 6], walls: [2, 3, 5, 7, 8, 9, 17, 18], level: 3 }
  walled = pond_with([heart, (7, 4), (8, 4)])
  expect ruled_out_by(walled, 4, :only_way(0, basin)) == some([5])
  expect ruled_out_by(walled, 4, :only_way(0, Basin { ..basin, walls: basin.walls[1..] })) is none
  expect ruled_out_by(pond_with([heart, (7, 4)]), 4, :only_way(0, basin)) is none
}

test "leaves are spoken for only once enough other cells are marked with them" {
  var attempt = pond_with([heart])
  fours = [Stack { height: 4, left: 2 }]
  attempt.toggle_mark(7, 4)
  expect ruled_out_by(attempt, 14, :spoken_for(fours, [7])) is none
  expect ruled_out_by(attempt, 14, :spoken_for(fours, [7, 8])) is none
  attempt.toggle_mark(8, 4)
  expect ruled_out_by(attempt, 14, :spoken_for(fours, [7, 8])) == some([4])
}
