import ./samples

test "a picture gives the clues and each ring's supply" {
  pond = samples.pond()
  expect pond.rosette == :medium
  expect pond.clue_cells() == [1, 0, 4]
  expect pond.clues[..5] == [1, 2, none, none, 0]
  expect pond.tadpole_count() == 2
  expect [0, 1, 2].map(ring => pond.supply(ring)) == [[2], [1, 3, 5], [2, 4, 4]]
}

expect from_picture("") is none
expect from_picture("3 3 3 1 3 3") is none
expect from_picture("3 3 3 7 3 3 3") is none
expect from_picture("3 3 3 ? 3 3 3") is none
