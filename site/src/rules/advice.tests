import ./findings { is_solved }
import ./samples

test "taking the advice leads from any attempt to a solved one" (moves: List<(u8, Height)>) {
  var attempt = Attempt(samples.pond())
  for (cell, height) in moves {
    attempt.place(Int(cell) % 19, height) catch _ { continue }
  }

  while advise(attempt, none) is some(advice) {
    match advice {
      :take_back(cell) => attempt.lift(cell)
      :place(cell, height) => attempt.place(cell, height)
    }
  }

  expect is_solved(attempt)
}

test "advice is about the preferred cell, unless a leaf is wrong" {
  var attempt = Attempt(samples.pond())
  expect advise(attempt, 14) == :place(14, 2)
  attempt.place(7, 2)
  expect advise(attempt, 14) == :take_back(7)
}
