import ./attempt { Attempt }
import ./deduction { is_deducible }
import ./samples { count_answers }

test "every plant on the trail can be worked out without guessing" {
  for plant in whole_trail() {
    expect plant.puzzle().tadpole_count() > 0
    expect is_deducible(plant.puzzle())
  }
}

test "trying every arrangement of the smaller plants on the trail finds just one answer" {
  puzzle = Plant.on_trail(each(1..=9)).puzzle()
  expect count_answers(Attempt(puzzle)) == 1
}

test "a plant's name reads back" (number: StopNumber, seed: u32) {
  for plant in [Plant.on_trail(number), Plant.wild(:medium, seed), Plant.wild(:large, seed)] {
    expect from_name(plant.name()) == plant
  }
}

expect from_name(each("", "0", "16", "-1", "small-1", "large-", "large--1", "large-4294967296"))
  is none
