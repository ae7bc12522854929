import test_tabs { BrowserTab, css }
import ./playing {
  answer, answer_to, cell, cell_names, leaky, let_it_rain, open_calm, open_saved, set_leaf,
  set_leaves, supply,
}
import ./rules/attempt { Attempt }
import ./rules/record
import ./rules/samples { pictured }
import ./wording

with test_tabs

test "raising a plant leads on to the next, and shows its pools in the picker" {
  tab = open_calm("/")
  expect tab.address() == "/?plant=1"
  for number in [1, 3, 5] {
    tab.click(cell(number))
    tab.press("3")
  }

  let_it_rain(tab)
  tab.click("Next plant")
  expect tab.texts(css("h2")) == ["Mind the gap"] and tab.count(css(".verdict")) == 0
  tab.click("Plants")
  expect tab.is_visible("1 of 15 raised") and tab.is_visible("1. First cup, raised")
  expect tab.count(css(".stop .wet")) == 1
  tab.visit("/")
  expect tab.texts(css("h2")) == ["Mind the gap"]
}

test "going to a smaller plant drops the hint, the selection and the undo of the last one" {
  tab = open_calm("/?plant=4")
  set_leaf(tab, 14, 2)
  tab.click("Hint")
  tab.click(cell(18))
  tab.click("Plants")
  tab.click("1. First cup")
  expect tab.count(css(".hint, [aria-pressed=true]")) == 0 and tab.is_disabled("Undo")
  tab.back()
  expect tab.name_of(cell(14)) == "Rim 8: height 2"
}

test "leaving in the rain raises neither plant" {
  tab = open_calm("/?plant=4")
  set_leaves(tab, answer)
  tab.click("Let it rain")
  tab.click("Plants")
  tab.click("5. Two terraces")
  test_tabs.wait(3s)
  tab.click("Plants")
  expect tab.is_visible("0 of 15 raised")
}

test "a wild plant is the same for anyone who has its address" {
  tab = open_calm("/")
  tab.click("Plants")
  tab.click("Today's plant")
  expect tab.address() == "/?plant=large-20270301" and tab.count(css("#board button")) == 37
  tab.click("Plants")
  tab.click("Grow a medium one")
  cells = cell_names(tab)
  tab.reload()
  expect cell_names(tab) == cells
}

// The other tests of the record run as native code, and the page runs as JavaScript.
test "the page grows the plant that's on record for a link" {
  name = each("medium-7", "medium-4294967295", "large-0", "large-20270301")
  entry = record.entries().first_where(entry => entry.name == name) else panic("it's on record")
  puzzle = pictured(entry.picture)
  tab = open_calm("/?plant={name}")
  for number in puzzle.rosette.cells() {
    expect tab.name_of(cell(number)) == wording.describe_cell(Attempt(puzzle), number)
  }

  var stacks = List<Text>()
  for ring in reverse 1..=puzzle.rosette.rim {
    for height in 1..=6 {
      count = Attempt(puzzle).spare(ring, height)
      if count > 0 { stacks.push("{height}×{count}") }
    }
  }

  expect supply(tab) == stacks
}

test "a wild plant that an earlier version saved as raised is still raised" {
  tab = open_calm("/")
  heights = "[4, 2, 5, 2, 1, 5, 1, 6, 4, 3, 3, 6, 5, 6, 5, 5, 5, 6, 5]"
  tab.store(
    :local,
    "progress",
    `{"plants":{"medium-7":{"is_raised":true,"heights":` + heights + `}}}`,
  )
  tab.visit("/?plant=medium-7")
  expect tab.is_visible("Every pool is just right")
}

test "rain that misses a clue doesn't raise the plant" {
  tab = open_calm("/?plant=4")
  set_leaves(tab, leaky)
  let_it_rain(tab)
  expect tab.is_visible("The rain missed 2 of 3 clues.")
  tab.click("Plants")
  expect tab.is_visible("0 of 15 raised")
}

test "a plant's picture in the picker gives away no loose leaf until it's raised" {
  tab = open_saved(:on_trail(4), answer_to(:on_trail(4)))
  (bare, wet) = (css("[aria-current] path.bare"), css("[aria-current] path.wet"))
  tab.click("Plants")
  expect tab.count(bare) == 6 and tab.count(wet) == 0
  tab.click("Close")
  let_it_rain(tab)
  tab.click("Plants")
  expect tab.count(bare) == 0 and tab.count(wet) == 2
}

fn ask_the_frog(tab: BrowserTab, name: Str, times: Int = 1) {
  tab.visit("/?plant={name}")
  for _ in 0..times { tab.click("Ask the frog") }
}

fn entries(tab: BrowserTab) -> List<Text> {
  listed = tab.texts(css(".unfinished button"))
  expect tab.is_visible("Unfinished") == not listed.is_empty()
  listed
}

fn look_in_picker(tab: BrowserTab) -> List<Text> {
  tab.click("Plants")
  listed = entries(tab)
  tab.click("Close")
  listed
}

fn go_back_to(tab: BrowserTab, name: Str) {
  tab.click("Plants")
  tab.click(css(".unfinished button", showing: name))
}

test "wild plants that have been begun are listed from the latest move, and open as they were left" {
  set_time_limit(120s)
  tab = open_calm("/")
  expect look_in_picker(tab).is_empty()
  ask_the_frog(tab, "large-8")
  ask_the_frog(tab, "medium-5")
  tab.visit("/?plant=large-20270108")
  tab.visit("/")
  expect look_in_picker(tab) == ["medium 5 6 leaves to place", "large 8 20 leaves to place"]
  go_back_to(tab, "large 8")
  expect tab.address() == "/?plant=large-8"
  expect tab.name_of(cell(1)).starts_with("Inner ring 1: height 3")
  expect look_in_picker(tab) == ["medium 5 6 leaves to place", "large 8 20 leaves to place"]
  tab.click("Ask the frog")
  expect look_in_picker(tab) == ["large 8 19 leaves to place", "medium 5 6 leaves to place"]
}

test "a wild plant is listed until it's raised, and never again" {
  set_time_limit(120s)
  tab = open_calm("/")
  ask_the_frog(tab, "medium-5", times: 6)
  expect look_in_picker(tab) == ["medium 5 1 leaf to place"]
  tab.click("Ask the frog")
  expect look_in_picker(tab) == ["medium 5 no leaves left to place"]
  let_it_rain(tab)
  expect look_in_picker(tab).is_empty()
  tab.click("Start over")
  expect look_in_picker(tab).is_empty()
}

// The page wrote this before it had the list.
const earlier_game = `{"plants":{`
  + `"large-8":{"heights":`
  + `[3,3,0,0,0,4,0,2,0,0,0,0,0,0,0,5,2,0,0,0,0,0,6,5,5,5,0,4,5,0,0,5,4,0,5,4,4],`
  + `"is_raised":false},`
  + `"4":{"heights":[2,1,4,5,0,4,0,0,0,5,6,4,5,6,0,5,5,6,5],"is_raised":false},`
  + `"medium-5":{"heights":[1,6,2,3,6,4,2,6,3,4,4,6,5,6,6,1,2,6,4],"is_raised":true}}}`

test "a wild plant that an earlier version saved is listed, and stays when it's started over" {
  tab = open_calm("/")
  tab.store(:local, "progress", earlier_game)
  tab.reload()
  expect look_in_picker(tab) == ["large 8 20 leaves to place"]
  go_back_to(tab, "large 8")
  tab.click("Start over")
  expect look_in_picker(tab) == ["large 8 21 leaves to place"]
}

test "an open picker follows another tab's moves, on today's plant too" {
  set_time_limit(120s)
  (first, second) = (open_calm("/"), open_calm("/"))
  ask_the_frog(second, "medium-5")
  first.click("Plants")
  first.click("Today's plant")
  first.click("Ask the frog")
  first.click("Plants")
  today = "large 20270301 {first.name_of(css("#rain"))}"
  expect entries(first) == [today, "medium 5 6 leaves to place"]
  second.click("Undo")
  test_tabs.wait(1s)
  expect entries(first) == ["medium 5 7 leaves to place", today]
}

test "a hundred unfinished plants come after the buttons that grow one, and the last can be reached" {
  set_time_limit(120s)
  heights = List.filled(37, "0").join(",")
  games = List.filled_by(100, seed => `"large-` + "{seed}" + `":{"heights":[` + heights + `]}`)
  tab = open_calm("/")
  tab.store(:local, "progress", `{"plants":{` + games.join(",") + `}}`)
  ask_the_frog(tab, "medium-5")
  tab.resize(320, 480)
  tab.click("Plants")
  expect tab.texts(css(".unfinished b"))
    == ["medium 5"] + List.filled_by(100, at => "large {99 - at}")
  expect not tab.overflows_horizontally(css("dialog"))
  grow = tab.bounding_box("Grow a large one")
  expect tab.bounding_boxes(css(".unfinished button")).all(box => box.y >= grow.y + grow.height)
  tab.scroll_by("Grow a large one", 0.0, 10_000.0)
  last = css(".unfinished li:last-child button")
  box = tab.bounding_box(last)
  expect box.y >= 0.0 and box.y + box.height <= 480.0
  tab.click(last)
  expect tab.address() == "/?plant=large-0"
}

test "the trail's last plant, and a wild one, lead on to a wild plant of the same size" {
  (plant, title, cell_count) = each(
    (Plant.on_trail(15), "A large wild plant", 37),
    (Plant.wild(:medium, 5), "A medium wild plant", 19),
  )
  tab = open_saved(plant, answer_to(plant))
  let_it_rain(tab)
  expect tab.texts(css(".won button")) == ["Grow a wild plant"]
  tab.click("Grow a wild plant")
  expect tab.texts(css("h2")) == [title] and tab.count(css("#board button")) == cell_count
  expect tab.address() != "/?plant={plant.name()}"
}
