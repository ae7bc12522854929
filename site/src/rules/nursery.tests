import ./attempt { Attempt }
import ./samples { count_answers }

test "a seed always grows the same plant, and another seed a different one" {
  expect grow(:medium, 7) == grow(:medium, 7)
  expect grow(:medium, 7).answer != grow(:medium, 8).answer
}

test "a new plant has tadpoles, leaves to place, and no need for guessing" {
  puzzle = grow(each(Rosette.medium, Rosette.large), each(0..5))
  expect puzzle.tadpole_count() >= 3
  expect Attempt(puzzle).bare_count() >= 5
  expect is_deducible(puzzle)
}

test "trying every arrangement of a new plant finds just one answer" {
  expect count_answers(Attempt(grow(:medium, each(0..8)))) == 1
}
