// Every plant that can be played, and the names by which links and saved games know them.
import time
import ./answers { is_playable }
import ./deduction { is_deducible }
import ./nursery
import ./puzzle { Puzzle, from_picture }
import ./rosette { Rosette }
import ./trail { stops }

pub type StopNumber = Int where 1 <= it <= stops.size

pub type Plant = on_trail(StopNumber) | wild(rosette: Rosette, seed: u32)

// A small rosette has too few cells to make a puzzle of.
pub const wild_rosettes: List<Rosette> = [:medium, :large]

pub fn whole_trail() -> List<Plant> { List.filled_by(stops.size, at => Plant.on_trail(at + 1)) }

// Its seed is the date, as in 20270301, so everyone gets the same one.
pub fn of_the_day(date: time.Date) -> Plant {
  :wild(:large, u32(Int(date.year) * 10_000 + Int(date.month) * 100 + Int(date.day)))
}

pub fn Plant.next_on_trail(self) -> Plant? {
  :on_trail(number) = self else return none
  :on_trail(try StopNumber.of(number + 1))
}

pub fn Plant.name(self) -> Text {
  match self {
    :on_trail(number) => "{number}"
    :wild(rosette, seed) => "{rosette.name}-{seed}"
  }
}

pub fn from_name(name: Str) -> Plant? {
  (first, some(second)) = name.cut('-') else return :on_trail(try StopNumber.of(try name.to_int()))
  rosette = try wild_rosettes.first_where(rosette => rosette.name == first)
  :wild(rosette, try u32.of(try second.to_int()))
}

pub proof fn wild_names_read_back(plant: Plant) {
  claim if plant is :wild(:medium | :large, _) { from_name(plant.name()) == plant }
}

// The build puts each plant of the trail to the solver.
const is_trail_approved: Bool = whole_trail().all(plant => is_approved(plant.puzzle()))

claim is_trail_approved

fn is_approved(puzzle: Puzzle) -> Bool {
  claim if result { is_playable(puzzle) }

  puzzle.is_rooted[0] and is_deducible(puzzle)
}

pub fn Plant.puzzle(self) -> Puzzle {
  claim if self is :wild(rosette, _) { result.rosette == rosette and is_playable(result) }

  match self {
    :on_trail(number) => from_picture(stops[number - 1].picture) else panic("a stop has a picture")
    :wild(rosette, seed) => nursery.grow(rosette, seed)
  }
}

pub fn Plant.title(self) -> Text {
  match self {
    :on_trail(number) => stops[number - 1].title
    :wild(rosette, _) => "A {rosette.name} wild plant"
  }
}

pub fn Plant.caption(self) -> Text {
  match self {
    :on_trail(number) => "Plant {number} of {stops.size}"
    :wild(_, seed) => "Seed {seed}"
  }
}

pub fn Plant.lesson(self) -> Text {
  match self {
    :on_trail(number) => stops[number - 1].lesson
    :wild(_, _) => "It has one answer, which needs no guessing. Send this page's address to a friend, and they'll get the same plant."
  }
}
