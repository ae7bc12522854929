// Links, saved games and the plant of the day know a plant only by its name. record.txt has the
// plant behind each of a sample of names, as a picture on one line.
//
// If a test here fails, old links now lead to other plants. Don't rewrite the record. Keep the old
// plants under their names, and give the new ones a new kind of name.
import time
import ./plants { from_name, of_the_day, whole_trail }
import ./puzzle { Puzzle }
import ./rosette { Rosette }

const record: [u8] = embed "record.txt"

pub data Entry { name: Text, picture: Text }

pub fn entries() -> List<Entry> {
  record.utf8_lossy().lines().map(line => {
    (name, picture) = line.cut(' ')
    Entry { name, picture: picture else panic("a line has a picture") }
  })
}

fn picture_of(puzzle: Puzzle) -> Text {
  words = puzzle.rosette.reading_order().map(cell => {
    rooted = if puzzle.is_rooted[cell] { "!" } else { "" }
    "{puzzle.answer[cell]}{rooted}{if puzzle.clues[cell] is none { "" } else { "?" }}"
  })

  words.join(" ")
}

test "each name still leads to the plant that's on record" {
  set_time_limit(120s)
  expect entries().size == 80
  for entry in entries() {
    plant = from_name(entry.name) else panic("{entry.name} no longer names a plant")
    expect Entry { name: plant.name(), picture: picture_of(plant.puzzle()) } == entry
  }
}

test "the whole trail is on record" {
  for plant in whole_trail() { expect entries().any(entry => entry.name == plant.name()) }
}

test "the plant of the day is named by its date" {
  names = ["2027-01-08", "2027-12-31", "2028-02-29", "9999-12-31"].filter_map(
    date => of_the_day(try time.Date.parse(date)).name()
  )
  expect names == ["large-20270108", "large-20271231", "large-20280229", "large-99991231"]
}

// A saved game lists its heights by these numbers.
test "the cells keep their numbers" {
  expect Rosette.large.reading_order().map(cell => "{cell}").join(" ")
    == "36 19 20 21 35 18 7 8 22 34 17 6 1 9 23 33 16 5 0 2 10 24 32 15 4 3 11 25 31 14 13 12 26 30 29 28 27"
}
