import ./plants { Plant }
import ./samples

test "a leaf comes out of the supply, and goes back when it's replaced or lifted" {
  var attempt = Attempt(samples.pond())
  expect attempt.bare_count() == 7 and attempt.spare(2, 4) == 2
  attempt.place(7, 4)
  attempt.place(8, 4)
  expect attempt.spare(2, 4) == 0 and attempt.spare(2, 2) == 1
  expect attempt.place(14, 4) fails Refusal.none_left
  attempt.place(8, 2)
  expect attempt.spare(2, 4) == 1 and attempt.spare(2, 2) == 0
  attempt.lift(7)
  expect attempt.spare(2, 4) == 2 and attempt.bare_count() == 6
}

test "one ring can't borrow from another" {
  var attempt = Attempt(samples.pond())
  expect attempt.place(7, 5) fails Refusal.none_left
  attempt.place(6, 5)
  expect attempt.swap(6, 7) fails Refusal.different_rings
}

test "a rooted leaf stays where it is" {
  var attempt = Attempt(samples.pond())
  expect attempt.place(2, 5) fails Refusal.rooted
  expect attempt.lift(2) fails Refusal.rooted
  expect attempt.swap(1, 2) fails Refusal.rooted
}

test "swapping with a bare cell moves the leaf" {
  var attempt = Attempt(samples.pond())
  attempt.place(6, 5)
  attempt.swap(6, 1)
  expect attempt.leaves[1] == 5 and attempt.leaves[6] is none
}

test "a stack that has run out keeps its place" {
  var attempt = Attempt(samples.pond())
  attempt.place(7, 2)
  expect attempt.stacks(2) == [Stack { height: 2, left: 0 }, Stack { height: 4, left: 2 }]
}

test "a bare cell can be marked with any height that its ring was given, and no other" {
  var attempt = Attempt(samples.pond())
  attempt.place(4, 3)
  for height in [5, 3, 1, 5] { attempt.toggle_mark(1, height) }
  expect attempt.marks[1] == [1, 3]
  expect attempt.toggle_mark(1, 2) fails Refusal.never_given
  expect attempt.toggle_mark(1, 4) fails Refusal.never_given  // The ring's only 4s are rooted.
  expect attempt.toggle_mark(each(2, 4), 1) fails Refusal.has_leaf
}

test "a leaf covers its cell's marks, which stay there when it goes" {
  var attempt = Attempt(samples.pond())
  attempt.toggle_mark(1, 5)
  attempt.place(1, 3)
  expect attempt.visible_marks(1).is_empty()
  attempt.swap(1, 4)
  expect attempt.visible_marks(1) == [5] and attempt.marks[4].is_empty()
  attempt.place(1, 1)
  attempt.take_back(1)
  expect attempt.visible_marks(1) == [5]
  attempt.take_back(1)
  expect attempt.marks[1].is_empty()
}

test "only a bare cell with one mark gets its leaf, whether that's right or wrong" {
  var attempt = Attempt(samples.pond())
  for (cell, height) in [(1, 1), (4, 3), (4, 5), (7, 4), (8, 2), (14, 4)] {
    attempt.toggle_mark(cell, height)
  }

  attempt.toggle_mark(6, 5)
  attempt.place(6, 3)
  marks = attempt.marks
  expect attempt.single_mark_count() == 4
  expect attempt.place_marks() == [1, 4, 2, 4]
  expect [1, 4, 6, 7, 8, 14].map(cell => attempt.leaves[cell] else 0) == [1, 0, 3, 4, 2, 4]
  expect attempt.marks == marks and attempt.single_mark_count() == 0
  expect attempt.place_marks().is_empty()
}

test "marks that ask for too many leaves get what's left, in the cells' order and not the answer's" {
  var attempt = Attempt(samples.pond())
  attempt.place(6, 1)
  for (cell, height) in [(1, 1), (4, 3), (14, 2), (8, 2)] { attempt.toggle_mark(cell, height) }
  expect attempt.place_marks() == [3, 2]
  expect [1, 4, 6, 8, 14].map(cell => attempt.leaves[cell] else 0) == [0, 3, 1, 2, 0]
  expect attempt.single_mark_count() == 2
}

// Deals each stack out to the bare cells of its ring that are marked with just its height.
fn leaves_after_dealing(attempt: Attempt) -> List<Height?> {
  var leaves = attempt.leaves
  for ring in 1..=attempt.puzzle.rosette.rim {
    for stack in attempt.stacks(ring) {
      asking = attempt.puzzle.rosette.cells_of(ring)
        .filter(cell => attempt.leaves[cell] is none and attempt.marks[cell] == [stack.height])
      for cell in asking[..min(asking.size, stack.left)] { leaves[cell] = stack.height }
    }
  }

  leaves
}

// A mark is given as a place in its ring's supply, so that none is refused.
type Entry = blank | one_mark(u8) | two_marks(u8, u8) | leaf_over_mark(u8, u8)

const large_plant: Puzzle = Plant.on_trail(15).puzzle()

test "placing marks agrees with dealing out each stack" (entries: List<Entry>) {
  var attempt = Attempt(large_plant)
  loose = large_plant.rosette.cells().filter(cell => not large_plant.is_rooted[cell])
  for at, entry in entries {
    cell = loose[at % loose.size]
    supply = large_plant.supply(ring_of(cell))
    (marks, leaf): (List<u8>, u8?) = match entry {
      :blank => ([], none)
      :one_mark(mark) => ([mark], none)
      :two_marks(first, second) => ([first, second], none)
      :leaf_over_mark(over, mark) => ([mark], over)
    }

    attempt.lift(cell)
    attempt.set_marks(cell, marks.map(mark => supply[Int(mark) % supply.size]))
    if leaf is some(over) {
      attempt.place(cell, supply[Int(over) % supply.size]) catch :none_left { continue }
    }
  }

  before = attempt
  placed = attempt.place_marks()
  expect attempt.leaves == leaves_after_dealing(before) and attempt.marks == before.marks
  expect placed.size == before.bare_count() - attempt.bare_count()
}
