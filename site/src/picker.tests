import test_tabs { css }
import ./playing {
  answer, answer_to, cell, leaky, let_it_rain, open_calm, open_saved, set_leaf, set_leaves, supply,
}
import ./rules/attempt { Attempt }
import ./rules/puzzle { from_picture }
import ./rules/record
import ./wording

with test_tabs

test "raising a plant leads on to the next, and shows its pools in the picker" {
  tab = open_calm("/")
  expect tab.address() == "/?plant=1"
  for number in [1, 3, 5] {
    tab.click(cell(number))
    tab.press("3")
  }

  let_it_rain(tab)
  tab.click("Next plant")
  expect tab.texts(css("h2")) == ["Mind the gap"] and tab.count(css(".verdict")) == 0
  tab.click("Plants")
  expect tab.is_visible("1 of 15 raised") and tab.is_visible("1. First cup, raised")
  expect tab.count(css(".stop .wet")) == 1
  tab.visit("/")
  expect tab.texts(css("h2")) == ["Mind the gap"]
}

test "going to a smaller plant drops the hint, the selection and the undo of the last one" {
  tab = open_calm("/?plant=4")
  set_leaf(tab, 14, 2)
  tab.click("Hint")
  tab.click(cell(18))
  tab.click("Plants")
  tab.click("1. First cup")
  expect tab.count(css(".hint, [aria-pressed=true]")) == 0 and tab.is_disabled("Undo")
  tab.back()
  expect tab.name_of(cell(14)) == "Rim 8: height 2"
}

test "leaving in the rain raises neither plant" {
  tab = open_calm("/?plant=4")
  set_leaves(tab, answer)
  tab.click("Let it rain")
  tab.click("Plants")
  tab.click("5. Two terraces")
  test_tabs.wait(3s)
  tab.click("Plants")
  expect tab.is_visible("0 of 15 raised")
}

test "a wild plant is the same for anyone who has its address" {
  tab = open_calm("/")
  tab.click("Plants")
  tab.click("Today's plant")
  expect tab.address() == "/?plant=large-20270301" and tab.count(css("#board button")) == 37
  tab.click("Plants")
  tab.click("Grow a medium one")
  cells = List.filled_by(19, number => tab.name_of(cell(number)))
  tab.reload()
  expect List.filled_by(19, number => tab.name_of(cell(number))) == cells
}

// The other tests of the record run as native code, and the page runs as JavaScript.
test "the page grows the plant that's on record for a link" {
  name = each("medium-7", "medium-4294967295", "large-0", "large-20270301")
  entry = record.entries().first_where(entry => entry.name == name) else panic("it's on record")
  puzzle = from_picture(entry.picture) else panic("the picture is a plant")
  tab = open_calm("/?plant={name}")
  for number in puzzle.rosette.cells() {
    expect tab.name_of(cell(number)) == wording.describe_cell(Attempt(puzzle), number)
  }

  var stacks = List<Text>()
  for ring in reverse 1..=puzzle.rosette.rim {
    for height in 1..=6 {
      count = Attempt(puzzle).spare(ring, height)
      if count > 0 { stacks.push("{height}×{count}") }
    }
  }

  expect supply(tab) == stacks
}

test "a wild plant that an earlier version saved as raised is still raised" {
  tab = open_calm("/")
  heights = "[4, 2, 5, 2, 1, 5, 1, 6, 4, 3, 3, 6, 5, 6, 5, 5, 5, 6, 5]"
  tab.store(
    :local,
    "progress",
    `{"plants":{"medium-7":{"is_raised":true,"heights":` + heights + `}}}`,
  )
  tab.visit("/?plant=medium-7")
  expect tab.is_visible("Every pool is just right")
}

test "rain that misses a clue doesn't raise the plant" {
  tab = open_calm("/?plant=4")
  set_leaves(tab, leaky)
  let_it_rain(tab)
  expect tab.is_visible("The rain missed 2 of 3 clues.")
  tab.click("Plants")
  expect tab.is_visible("0 of 15 raised")
}

test "a plant's picture in the picker gives away no loose leaf until it's raised" {
  tab = open_saved(:on_trail(4), answer_to(:on_trail(4)))
  (bare, wet) = (css("[aria-current] path.bare"), css("[aria-current] path.wet"))
  tab.click("Plants")
  expect tab.count(bare) == 6 and tab.count(wet) == 0
  tab.click("Close")
  let_it_rain(tab)
  tab.click("Plants")
  expect tab.count(bare) == 0 and tab.count(wet) == 2
}
