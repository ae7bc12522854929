// What's kept between visits.
import json { Json }
import ./attempt { Attempt }
import ./plants { Plant, whole_trail }
import ./puzzle { Puzzle }
import ./routes { Height }

// A height of 0 is a bare cell. A plant stays raised once the rain has met all its clues.
pub data SavedPlant { heights: List<Int> = [], is_raised: Bool = false }
pub SavedPlant is Json

pub data Progress { plants: Map<Text, SavedPlant> = Map() }
pub Progress is Json

pub fn Progress.keep(edit self, plant: Plant, attempt: Attempt) {
  @plants.get_or_insert(plant.name(), SavedPlant {}).heights =
    attempt.leaves.map(leaf => Int(leaf else 0))
}

pub fn Progress.mark_raised(edit self, plant: Plant) {
  @plants.get_or_insert(plant.name(), SavedPlant {}).is_raised = true
}

pub fn Progress.is_raised(self, plant: Plant) -> Bool {
  @plants.get(plant.name())?.is_raised else false
}

// The first plant on the trail that's still to be raised.
pub fn Progress.next_on_trail(self) -> Plant? {
  whole_trail().first_where(plant => not @is_raised(plant))
}

// What's saved could have been edited by hand. So the leaves are placed one by one under the usual
// rules, and any that's refused is left in the supply.
pub fn Progress.resume(self, plant: Plant, take puzzle: Puzzle) -> Attempt {
  claim identical(result.puzzle, old puzzle)

  var attempt = Attempt(puzzle)
  saved = @plants.get(plant.name()) else return attempt
  for cell in attempt.puzzle.rosette.cells() {
    height = Height.of(saved.heights.get(cell) else 0) else continue
    attempt.place(cell, height) catch _ { continue }
  }

  attempt
}
