import ./samples

const plant = Plant.on_trail(4)

test "an attempt that's kept is resumed as it was" (
  marks: List<(u8, Height)>,
  moves: List<(u8, Height)>,
) {
  var attempt = Attempt(samples.pond()), progress = Progress {}
  for (cell, height) in marks {
    attempt.toggle_mark(Int(cell) % 19, height) catch _ { continue }
  }

  for (cell, height) in moves {
    attempt.place(Int(cell) % 19, height) catch _ { continue }
  }

  progress.keep(plant, attempt)
  expect progress.resume(plant, samples.pond()) == attempt
  expect progress.resume(:on_trail(5), samples.pond()) == Attempt(samples.pond())
}

test "saved heights that break the rules are left out" {
  var progress = Progress {}
  progress.plants["4"] = SavedPlant { heights: [2, 99, 1, -1, 0, 0, 0, 2, 2] }
  expect progress.resume(plant, samples.pond()).leaves[..9]
    == [2, none, 4, 5, none, 4, none, 2, none]
}

test "saved marks that break the rules are left out" {
  var progress = Progress {}
  progress.plants["4"] = SavedPlant { marks: [[], [5, 99, 2, 1, 5, 0], [1]] }
  expect progress.resume(plant, samples.pond()).marks[..4] == [[], [1, 5], [], []]
}

test "the next plant is the first that isn't raised" {
  var progress = Progress {}
  for number in [1, 3] { progress.mark_raised(:on_trail(number)) }
  expect progress.next_on_trail() == :on_trail(2)
  for stop in whole_trail() { progress.mark_raised(stop) }
  expect progress.next_on_trail() is none
}

const some_plants: List<Plant> = [plant, :wild(:medium, 4), :wild(:large, 4), :wild(:large, 0)]

type PlantIndex = Int where 0 <= it < some_plants.size
type Step = move(PlantIndex) | raise(PlantIndex) | reload

test "unfinished plants are listed from the latest move, across reloads" (steps: List<Step>) {
  attempt = Attempt(samples.pond())
  var progress = Progress {}, latest_first = List<Plant>(), raised = List<Plant>()
  for step in steps {
    match step {
      :move(at) => {
        progress.keep(some_plants[at], attempt)
        latest_first.retain(other => other != some_plants[at])
        latest_first.insert(0, some_plants[at])
      }
      :raise(at) => {
        progress.mark_raised(some_plants[at])
        raised.push(some_plants[at])
      }
      :reload => progress = json.decode<Progress>(json.encode(progress))
    }

    expect progress.unfinished()
      == latest_first
        .filter(other => other != plant and not raised.has(other))
        .map(other => Unfinished { plant: other, bare_count: attempt.bare_count() })
  }
}

test "a saved name that wouldn't lead back to its leaves isn't listed" {
  var progress = Progress {}
  progress.plants[each("", "nonsense", "small-1", "large-08", "large-+8")] = SavedPlant {}
  expect progress.unfinished().is_empty()
}
