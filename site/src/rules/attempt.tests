import ./samples

test "a leaf comes out of the supply, and goes back when it's replaced or lifted" {
  var attempt = Attempt(samples.pond())
  expect attempt.bare_count() == 7 and attempt.spare(2, 4) == 2
  attempt.place(7, 4)
  attempt.place(8, 4)
  expect attempt.spare(2, 4) == 0 and attempt.spare(2, 2) == 1
  expect attempt.place(14, 4) fails Refusal.none_left
  attempt.place(8, 2)
  expect attempt.spare(2, 4) == 1 and attempt.spare(2, 2) == 0
  attempt.lift(7)
  expect attempt.spare(2, 4) == 2 and attempt.bare_count() == 6
}

test "one ring can't borrow from another" {
  var attempt = Attempt(samples.pond())
  expect attempt.place(7, 5) fails Refusal.none_left
  attempt.place(6, 5)
  expect attempt.swap(6, 7) fails Refusal.different_rings
}

test "a rooted leaf stays where it is" {
  var attempt = Attempt(samples.pond())
  expect attempt.place(2, 5) fails Refusal.rooted
  expect attempt.lift(2) fails Refusal.rooted
  expect attempt.swap(1, 2) fails Refusal.rooted
}

test "swapping with a bare cell moves the leaf" {
  var attempt = Attempt(samples.pond())
  attempt.place(6, 5)
  attempt.swap(6, 1)
  expect attempt.leaves[1] == 5 and attempt.leaves[6] is none
}

test "a stack that has run out keeps its place" {
  var attempt = Attempt(samples.pond())
  attempt.place(7, 2)
  expect attempt.stacks(2) == [Stack { height: 2, left: 0 }, Stack { height: 4, left: 2 }]
}

test "a bare cell can be marked with any height that its ring was given, and no other" {
  var attempt = Attempt(samples.pond())
  attempt.place(4, 3)
  for height in [5, 3, 1, 5] { attempt.toggle_mark(1, height) }
  expect attempt.marks[1] == [1, 3]
  expect attempt.toggle_mark(1, 2) fails Refusal.never_given
  expect attempt.toggle_mark(1, 4) fails Refusal.never_given  // The ring's only 4s are rooted.
  expect attempt.toggle_mark(each(2, 4), 1) fails Refusal.has_leaf
}

test "a leaf covers its cell's marks, which stay there when it goes" {
  var attempt = Attempt(samples.pond())
  attempt.toggle_mark(1, 5)
  attempt.place(1, 3)
  expect attempt.visible_marks(1).is_empty()
  attempt.swap(1, 4)
  expect attempt.visible_marks(1) == [5] and attempt.marks[4].is_empty()
  attempt.place(1, 1)
  attempt.take_back(1)
  expect attempt.visible_marks(1) == [5]
  attempt.take_back(1)
  expect attempt.marks[1].is_empty()
}
