// A slow model that shares nothing with the search. It fills every cell to the brim, and then lets
// water run off until none moves.
fn drained_depths(rosette: Rosette, heights: [Int]) -> List<Int> {
  var levels = List.filled(heights.size, 99)
  for _ in 0..heights.size {
    for cell in rosette.cells() {
      around = rosette.neighbors(cell).map(other => levels[other])
      outside = if around.size < 6 { 0 } else { around.min() else 0 }
      levels[cell] = max(heights[cell], outside)
    }
  }

  List.filled_by(heights.size, cell => levels[cell] - heights[cell])
}

fn whole(heights: [Height]) -> List<Height?> { heights.map(height => some(height)) }

test "a cup fills to its lowest edge" {
  expect depths(:small, whole([1, 5, 4, 6, 3, 5, 5])) == [2, 0, 0, 0, 0, 0, 0]
}

test "a heart that's as tall as its lowest edge stays dry" {
  expect depths(:small, whole([3, 5, 4, 6, 3, 5, 5]))[0] == 0
}

test "a low leaf on the rim drains a pool from the far side of the plant" {
  // The water in cell 1 crosses the heart and cell 4, and leaves by cell 14.
  leaves = whole([2, 1, 6, 6, 3, 6, 6, 6, 6, 6, 6, 6, 6, 6, 2, 6, 6, 6, 6])
  expect lowest_escapes(:medium, leaves)[1] == Escape { route: [1, 0, 4, 14], barrier: 3 }
  expect depths(:medium, leaves)[..5] == [1, 2, 0, 0, 0]
}

test "a route never crosses a bare cell" {
  escapes = lowest_escapes(:small, [1, none, 4, none, none, none, none])
  expect escapes[0] == Escape { route: [0, 2], barrier: 4 }
  expect escapes[1] is none
  expect lowest_escapes(:small, [1, none, none, none, none, none, none])[0] is none
}

test "the depths are those that draining a brimful plant leaves" (
  rosette: Rosette,
  all: [Height; 37],
) {
  heights = all[..rosette.cell_count]
  expect depths(rosette, whole(heights)) == drained_depths(rosette, heights.map(h => Int(h)))
}

test "a route never visits a cell twice" (leaves: [Height?; 37]) {
  for found in lowest_escapes(:large, leaves) {
    if found is some(escape) { expect Set.of(escape.route).size == escape.route.size }
  }
}

test "a route that crosses a lower pool leaves by that pool's own way out" (leaves: [Height?; 37]) {
  escapes = lowest_escapes(:large, leaves)
  for escape in escapes.filter_map(found => found) {
    levels = escape.route.filter_map(cell => escapes[cell]?.barrier)
    expect levels == levels.sorted().reversed()
  }
}
