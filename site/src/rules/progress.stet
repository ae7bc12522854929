// What's kept between visits.
import json { Json }
import ./attempt { Attempt }
import ./plants { Plant, from_name, whole_trail, wild_names_read_back }
import ./puzzle { Puzzle, all_grown }
import ./rosette { ring_of }
import ./routes { Height, all_heights }
import ./tally { changes_by_one, fewer_leaves_count_less, tally }

// A height of 0 is a bare cell. A plant stays raised once the rain has met all its clues.
pub data SavedPlant {
  heights: List<Int> = [],
  marks: List<List<Int>> = [],
  is_raised: Bool = false,
}

pub SavedPlant is Json

// The plants are in the order of their last moves, and JSON keeps that order.
pub data Progress { plants: Map<Text, SavedPlant> = Map() }
pub Progress is Json

pub fn Progress.keep(edit self, plant: Plant, attempt: Attempt) {
  claim @holds_leaves(plant, attempt) and @holds_marks(plant, attempt)
  claim @is_raised(plant) == old @is_raised(plant)
  claim agrees_elsewhere(self, old self, plant)
  claim @plants.keys().last() == plant.name()

  is_raised = @is_raised(plant)
  heights = attempt.leaves.map(leaf => Int(leaf else 0))
  marks = attempt.marks.map(marked => marked.map(height => Int(height)))
  @plants.retain((name, _) => name != plant.name())
  @plants[plant.name()] = SavedPlant { heights, marks, is_raised }
}

pub fn Progress.mark_raised(edit self, plant: Plant) {
  claim @is_raised(plant)
  claim if (old @plants).get(plant.name()) is some(saved) {
    @plants.get(plant.name())?.heights == saved.heights
      and @plants.get(plant.name())?.marks == saved.marks
  }

  claim agrees_elsewhere(self, old self, plant)

  @plants.get_or_insert(plant.name(), SavedPlant {}).is_raised = true
}

pub fn Progress.is_raised(self, plant: Plant) -> Bool {
  @plants.get(plant.name())?.is_raised else false
}

// The first plant on the trail that's still to be raised.
pub fn Progress.next_on_trail(self) -> Plant? {
  whole_trail().first_where(plant => not @is_raised(plant))
}

pub data Unfinished { plant: Plant, bare_count: Int }

// The wild plants that have been begun and not raised, with the latest move first. It grows none of
// them, since that's slow.
pub fn Progress.unfinished(self) -> List<Unfinished> {
  claim every plant: Plant {
    (any entry in result { entry.plant == plant })
      == (plant is :wild(:medium | :large, _)
        and @plants.has(plant.name())
        and not @is_raised(plant))
  }

  claim every entry in result {
    every kept: Attempt {
      if @holds_leaves(entry.plant, kept) { entry.bare_count == kept.bare_count() }
    }
  }

  var entries = List<Unfinished>()
  for name, saved in @plants {
    invariant every entry in entries {
      entry.plant is :wild(:medium | :large, _)
        and @plants.has(entry.plant.name())
        and not @is_raised(entry.plant)
    }

    invariant every entry in entries {
      every kept: Attempt {
        if @holds_leaves(entry.plant, kept) { entry.bare_count == kept.bare_count() }
      }
    }

    invariant every done, game in @plants {
      if not _rest.has(done)
          and not game.is_raised
          and from_name(done) is some(named)
          and named is :wild(_, _)
          and named.name() == done {
        any entry in entries { entry.plant == named }
      }
    }

    plant = from_name(name) else continue
    if plant is :wild(_, _) and plant.name() == name and not saved.is_raised {
      entries.push(Unfinished { plant, bare_count: saved.heights.count(height => height == 0) })
    }
  }

  prove every plant: Plant {
    if plant is :wild(:medium | :large, _) { from_name(plant.name()) == plant }
  } by {
    wild_names_read_back(plant)
  }

  entries.reversed()
}

// What's saved could have been edited by hand. So the marks are made and the leaves are placed one
// by one under the usual rules, and any that's refused is left out.
pub fn Progress.resume(self, plant: Plant, take puzzle: Puzzle) -> Attempt {
  claim identical(result.puzzle, old puzzle)

  // An attempt that was kept comes back with every leaf and every mark where it was.
  claim every kept: Attempt {
    if identical(kept.puzzle, old puzzle) and @holds_marks(plant, kept) {
      have_same_marks(result, kept)
    }
  }

  claim every kept: Attempt {
    if identical(kept.puzzle, old puzzle) and @holds_leaves(plant, kept) {
      result.leaves == kept.leaves
    }
  }

  saved = @plants.get(plant.name()) else return Attempt(puzzle)
  var attempt = with_marks(puzzle, saved.marks)
  spec marked = attempt.marks
  for cell in 0..attempt.puzzle.rosette.cell_count {
    invariant identical(attempt.puzzle, old puzzle) and attempt.marks == marked
    invariant every kept: Attempt {
      if identical(kept.puzzle, old puzzle) and @holds_leaves(plant, kept) {
        every other, leaf in attempt.leaves {
          leaf
            == if other < cell or kept.puzzle.is_rooted[other] { kept.leaves[other] } else { none }
        }
      }
    }

    height = Height.of(saved.heights.get(cell) else 0) else continue
    prove every kept: Attempt {
      if identical(kept.puzzle, old puzzle) and @holds_leaves(plant, kept) {
        attempt.leaves[cell] == height
          or tally(attempt.leaves, ring_of(cell), height)
            < tally(all_grown(attempt.puzzle.answer), ring_of(cell), height)
      }
    } by {
      fewer_leaves_count_less(attempt.leaves.with_item_at(cell, height), kept.leaves)
      changes_by_one(attempt.leaves, cell, height)
    }

    attempt.place(cell, height) catch _ { continue }
  }

  attempt
}

fn with_marks(take puzzle: Puzzle, marks: [List<Int>]) -> Attempt {
  claim identical(result.puzzle, old puzzle)
  claim every cell, leaf in result.leaves { (leaf is not none) == result.puzzle.is_rooted[cell] }
  claim every kept: Attempt {
    if identical(kept.puzzle, old puzzle) and lists_marks(marks, kept) {
      have_same_marks(result, kept)
    }
  }

  var attempt = Attempt(puzzle)
  spec rooted_leaves = attempt.leaves
  for cell in 0..min(attempt.leaves.size, marks.size) {
    invariant identical(attempt.puzzle, old puzzle) and attempt.leaves == rooted_leaves
    invariant every kept: Attempt {
      if identical(kept.puzzle, old puzzle) and lists_marks(marks, kept) {
        every other in 0..attempt.marks.size {
          every height: Height {
            attempt.marks[other].has(height) == (other < cell and kept.marks[other].has(height))
          }
        }
      }
    }

    supply = attempt.puzzle.supply(ring_of(cell))
    heights = all_heights.filter(height => marks[cell].has(height) and supply.has(height))
    attempt.set_marks(cell, heights) catch _ { continue }
  }

  attempt
}

spec fn Progress.holds_marks(self, plant: Plant, attempt: Attempt) -> Bool {
  @plants.get(plant.name()) is some(saved) and lists_marks(saved.marks, attempt)
}

spec fn lists_marks(saved: [List<Int>], attempt: Attempt) -> Bool {
  saved.size == attempt.marks.size and every cell, marks in attempt.marks {
    every height: Height { saved[cell].has(height) == marks.has(height) }
  }
}

spec fn have_same_marks(a: Attempt, b: Attempt) -> Bool {
  a.marks.size == b.marks.size and every cell, marks in a.marks {
    every height: Height { marks.has(height) == b.marks[cell].has(height) }
  }
}

spec fn Progress.holds_leaves(self, plant: Plant, attempt: Attempt) -> Bool {
  @plants.get(plant.name()) is some(saved)
    and saved.heights.size == attempt.leaves.size
    and every cell, leaf in attempt.leaves { saved.heights[cell] == (leaf else 0) }
}

// What's saved under any other name is the same in both.
spec fn agrees_elsewhere(a: Progress, b: Progress, plant: Plant) -> Bool {
  every name: Text {
    name == plant.name() or a.plants.get(name) == b.plants.get(name)
  }
}
