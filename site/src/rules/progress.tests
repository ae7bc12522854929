import ./samples

const plant = Plant.on_trail(4)

test "an attempt that's kept is resumed as it was" (moves: List<(u8, Height)>) {
  var attempt = Attempt(samples.pond()), progress = Progress {}
  for (cell, height) in moves {
    attempt.place(Int(cell) % 19, height) catch _ { continue }
  }

  progress.keep(plant, attempt)
  expect progress.resume(plant, samples.pond()) == attempt
  expect progress.resume(:on_trail(5), samples.pond()) == Attempt(samples.pond())
}

test "saved heights that break the rules are left out" {
  var progress = Progress {}
  progress.plants["4"] = SavedPlant { heights: [2, 99, 1, -1, 0, 0, 0, 2, 2] }
  expect progress.resume(plant, samples.pond()).leaves[..9]
    == [2, none, 4, 5, none, 4, none, 2, none]
}

test "the next plant is the first that isn't raised" {
  var progress = Progress {}
  for number in [1, 3] { progress.mark_raised(:on_trail(number)) }
  expect progress.next_on_trail() == :on_trail(2)
  for stop in whole_trail() { progress.mark_raised(stop) }
  expect progress.next_on_trail() is none
}
