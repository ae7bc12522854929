import ./rules/plants { Plant }
import ./rules/samples { trail_plant }
import ./rules/steps { next_step }

fn told(attempt: Attempt, selected: Cell?) -> Text {
  step = next_step(attempt, selected)
  "{title(step)}: {paragraphs(attempt, step).join(" / ")}"
}

test "a pool is told with its levels, and with what it means for each kind of cell" {
  expect told(trail_plant(2), 7)
    == "Not 1: The pool at Inner ring 1 has to stand at 3. It would leak here over any leaf lower than 3. That leaves 3."
  expect told(trail_plant(3), 1)
    == "Not 1, 3 or 5: This tadpole needs depth 2. The pool at the heart has to stand at 4. It touches this tadpole, so they share one surface. That leaves 2."
  expect told(trail_plant(4), 4)
    == "Not 1: The pool at the heart has to stand at 3. A dry leaf next to it can't be lower than 3. That leaves 3 or 5."
  expect told(trail_plant(3), 5)
    == "Not 1, 2 or 3: The pool at the heart has to stand at 4. With a leaf lower than 4 here, it would leak over Rim 10, which can't be higher than 3. That leaves 5."
}

test "a tadpole's pool is told to be no higher than its way out, or the tallest leaf" {
  expect told(trail_plant(7), 5)
    == "Not 2 or 3: This tadpole needs depth 2. Water here can't stand above 3. It would leak over the dry mark at the heart, which can't be higher than 3. That leaves 1."
  expect told(trail_plant(15), 1)
    == "Not 5: This tadpole needs depth 3. Water can't stand above 6, since no leaf is taller. That leaves 1."
}

test "the only way out is told with its level" {
  expect told(trail_plant(4, moves: [(1, 1), (7, 4), (8, 4), (14, 2)]), 4)
    == "Not 5: The pool at the heart needs a way out at 3 or lower, and would have none if the leaf here were above 3. Every other route meets a higher leaf or pool. That leaves 3."
}

test "the supply is told with its counts" {
  var attempt = trail_plant(4, moves: [(1, 1)])
  for cell in [7, 8] { attempt.set_marks(cell, [4]) }
  expect told(attempt, 14)
    == "Not 4: The supply for the rim still has two 4s. Your marks leave Rim 1 and Rim 2 nothing else, so they need them all. That leaves 2."
  expect told(attempt, 7) == "It's a 4: Your marks leave Rim 1 nothing but a 4."
  attempt.set_marks(4, [3])
  attempt.set_marks(6, [1, 3, 5])
  expect told(attempt, 6)
    == "Not 1 or 3: There's no 1 left for the inner ring. The supply for the inner ring still has one 3. Your marks leave Inner ring 4 nothing else, so it needs that. That leaves 5."
}

fn first_chain(seed: u32) -> Text {
  var attempt = Attempt(Plant.wild(:large, seed).puzzle())
  loop {
    step = next_step(attempt, none)
    if step is :rain or (step is :deduced(deduction) and deduction.links.size > 1) {
      return told(attempt, none)
    }

    step.make(edit attempt)
  }
}

test "a chain is told link by link" {
  expect first_chain(214)
    == "Not 1: The pool at Inner ring 5 has to stand at 3. So the leaf here is in that pool, or at least 3 high. / The pool at Middle ring 8 has to stand at 2 or 4. So the leaf here is in that pool, or at least 2 high. On a 1, no one level fits all that. That leaves 3 or 4."
  expect first_chain(201)
    == "Not 1: The pool at Inner ring 3 has to stand at 3. So the leaf at Middle ring 5 is in that pool, or at least 3 high. / Water here has no way out at 1 or lower, since every route meets a higher leaf or pool. So a leaf that low wouldn't stay dry. That leaves 3."
}
