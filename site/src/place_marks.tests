import test_tabs { BrowserTab, css, wait }
import ./playing {
  answer_to, cell, cells_painted_wet, let_it_rain, notice, open_calm, open_saved, set_leaf,
  set_marks, stack, supply, window_sizes,
}
import ./reading { labels }
import ./rules/plants { Plant, whole_trail }
import ./screens { Screen }

with test_tabs

fn names(tab: BrowserTab, numbers: [Int]) -> List<Text> {
  numbers.map(number => tab.name_of(cell(number)))
}

test "each single mark becomes a leaf, in one move that's undone, redone and saved" {
  tab = open_calm("/?plant=4")
  set_marks(tab, 1, [1])
  set_marks(tab, 4, [3, 5])
  for number in [7, 8] { set_marks(tab, number, [4]) }
  placed: List<Text> = [
    "Inner ring 1: height 1, tadpole needs depth 2",
    "Inner ring 4: bare, marked 3 and 5, dry mark",
    "Rim 1: height 4",
    "Rim 2: height 4",
  ]

  tab.click("Place marks")
  expect names(tab, [1, 4, 7, 8]) == placed and notice(tab) == "Placed 3 leaves."
  expect tab.is_visible("3 leaves to place") and tab.is_disabled("Place marks")
  expect not tab.is_checked("Pencil")
  tab.click("Undo")
  expect names(tab, [1, 4, 7, 8]) == [
    "Inner ring 1: bare, marked 1, tadpole needs depth 2",
    "Inner ring 4: bare, marked 3 and 5, dry mark",
    "Rim 1: bare, marked 4",
    "Rim 2: bare, marked 4",
  ]
  expect tab.is_visible("6 leaves to place") and notice(tab) == ""
  tab.click("Redo")
  tab.reload()
  expect names(tab, [1, 4, 7, 8]) == placed
}

test "once the notice has gone, neither steps nor Redo bring it back with the leaves" {
  tab = open_calm("/?plant=4")
  set_marks(tab, 1, [1])
  set_marks(tab, 7, [4])
  tab.click("Place marks")
  expect notice(tab) == "Placed 2 leaves."
  tab.click("Undo")
  expect notice(tab) == ""
  if each(true, false) {
    for name in ["Show a step", "Do it", "Show a step", "Do it"] { tab.click(name) }
  } else {
    tab.click("Redo")
  }

  expect names(tab, [1, 7]) == ["Inner ring 1: height 1, tadpole needs depth 2", "Rim 1: height 4"]
  expect notice(tab) == ""
}

test "a wrong mark is placed without comment, and Pencil and the chosen cell stay as they are" {
  tab = open_calm("/?plant=4")
  tab.click("Pencil")
  tab.click(cell(8))
  tab.press("2")
  if each(true, false) { tab.press("m") } else { tab.click("Place marks") }
  expect tab.name_of(cell(8)) == "Rim 2: height 2" and notice(tab) == "Placed 1 leaf."
  expect tab.is_checked("Pencil") and tab.attribute(cell(8), "aria-pressed") == "true"
  tab.click("Take back")
  expect tab.name_of(cell(8)) == "Rim 2: bare, marked 2"
}

test "with no single mark on a bare cell, the button is disabled and the key makes no move" {
  tab = open_calm("/?plant=4")
  expect tab.is_disabled("Place marks")
  tab.press("m")
  expect notice(tab) == "No bare cell has just one mark."
  expect tab.is_disabled("Undo") and tab.stored(:local, "progress") is none
  set_marks(tab, 6, [5])
  expect not tab.is_disabled("Place marks")
  set_leaf(tab, 6, 3)
  expect tab.is_disabled("Place marks")
  tab.press("m")
  expect tab.name_of(cell(6)) == "Inner ring 6: height 3"
  tab.click(cell(6))
  tab.click("Take back")
  tab.click("Place marks")
  expect tab.name_of(cell(6)) == "Inner ring 6: height 5"
}

test "placing marks closes a step, and filling the last cell doesn't start the rain" {
  tab = open_calm("/?plant=2")
  for (number, height) in [(7, 3), (9, 3), (16, 1)] { set_marks(tab, number, [height]) }
  tab.click("Show a step")
  expect tab.count(css(".step")) == 1
  tab.click("Place marks")
  wait(3s)
  expect tab.count(css(".step, [aria-label*=': bare'], .verdict")) == 0
  expect cells_painted_wet(tab).is_empty()
  let_it_rain(tab)
  expect tab.is_visible("Every pool is just right")

  // With nothing to place, the key doesn't dry the plant.
  tab.press("m")
  expect notice(tab) == "No bare cell has just one mark."
  expect tab.is_visible("Every pool is just right")
}

test "an open hint follows the leaves that are placed" {
  tab = open_calm("/?plant=4")
  set_leaf(tab, 1, 1)
  set_marks(tab, 8, [2])
  tab.click(cell(1))
  tab.click("Hint")
  expect tab.texts(css(".hint h3, .hint p")) == [
    "Too deep so far",
    "This tadpole needs the water to stand at 3, but its lowest escape so far is at 4.",
  ]
  tab.press("m")
  expect tab.texts(css(".hint h3, .hint p"))
    == ["A leak", "This tadpole needs the water to stand at 3, but it escapes at 2."]
}

test "marks get no more leaves than the supply has, and the notice says how many went without" {
  tab = open_calm("/?plant=4")
  for (number, height) in [(14, 2), (8, 2), (7, 2), (1, 1)] { set_marks(tab, number, [height]) }
  tab.click("Place marks")
  expect notice(tab) == "Placed 2 leaves. The supply had none left for 2 marked cells."
  expect names(tab, [7, 8, 14])
    == ["Rim 1: height 2", "Rim 2: bare, marked 2", "Rim 8: bare, marked 2"]
  expect supply(tab) == ["2×0", "4×2", "1×0", "3×1", "5×1"]

  // A press that places nothing isn't a move, so one Undo still takes back both leaves.
  tab.click("Place marks")
  expect notice(tab) == "Placed 0 leaves. The supply had none left for 2 marked cells."
  tab.click("Undo")
  expect tab.is_visible("6 leaves to place") and tab.name_of(cell(7)) == "Rim 1: bare, marked 2"
}

test "a leaf in hand stays there unless the marks use up its stack" {
  tab = open_calm("/?plant=4")
  set_marks(tab, 7, [2])
  tab.press("escape")
  height = each(2, 4)
  tab.click(stack("Rim", height))
  tab.press("m")
  tab.click(cell(8))
  expect tab.name_of(cell(8)) == if height == 4 { "Rim 2: height 4" } else { "Rim 2: bare" }
}

test "the keys still work once the button has disabled itself" {
  tab = open_calm("/?plant=4")
  set_marks(tab, 7, [4])
  tab.click("Place marks")
  tab.press("ctrl+z")
  expect tab.name_of(cell(7)) == "Rim 1: bare, marked 4"
}

test "one tab places the marks of both, and the other sees the leaves" {
  (first, second) = (open_calm("/?plant=4"), open_calm("/?plant=4"))
  set_marks(first, 7, [4])
  set_marks(second, 14, [2])
  wait(1s)
  first.click("Place marks")
  wait(1s)
  expect names(second, [7, 14]) == ["Rim 1: height 4", "Rim 8: height 2"]
  expect second.is_disabled("Place marks")
  first.click("Undo")
  wait(1s)
  expect names(second, [7, 14]) == ["Rim 1: bare, marked 4", "Rim 8: bare, marked 2"]
}

// On a phone, the plant is as wide as the window.
fn expect_button_with_whole_plant(screen: Screen) {
  screen.expect_with_every_cell("Place marks")
  expect screen.tab.bounding_box(css("#board")).width == 375.0
}

fn unfinished(tab: BrowserTab) -> List<Text> {
  tab.click("Plants")
  listed = tab.texts(css(".unfinished button"))
  tab.click("Close")
  listed
}

test "on a phone, one press fills a large plant, and the list of unfinished ones follows" {
  set_time_limit(120s)
  screen = Screen(open_calm("/?plant=large-3"), (375, 667))
  tab = screen.tab
  puzzle = Plant.wild(:large, 3).puzzle()
  tab.press("p")
  for number in puzzle.rosette.cells().filter(number => not puzzle.is_rooted[number]) {
    tab.click(cell(number))
    tab.press("{puzzle.answer[number]}")
  }

  expect_button_with_whole_plant(screen)
  tab.click("Place marks")
  expect notice(tab) == "Placed 22 leaves."
  expect unfinished(tab) == ["large 3 no leaves left to place"]
  expect labels(tab, :large).map(label => label[..1].to_int() else 0)
    == puzzle.rosette.reading_order().map(number => Int(puzzle.answer[number]))
  tab.click("Undo")
  expect unfinished(tab) == ["large 3 22 leaves to place"]
}

test "on a phone, the button is in view with each trail plant, and under a hint or a step" {
  set_time_limit(120s)
  screen = Screen(open_calm("/"), (375, 667))
  for plant in whole_trail() {
    screen.tab.visit("/?plant={plant.name()}")
    expect_button_with_whole_plant(screen)
    for key in ["h", "s"] {
      screen.tab.press(key)
      expect_button_with_whole_plant(screen)
    }
  }
}

test "in any window, the button leaves room for each prompt, so the stacks don't move" {
  set_time_limit(120s)
  tab = open_saved(:on_trail(4), answer_to(:on_trail(4)))
  _ = Screen(tab, each(window_sizes))
  var heights = Map<Text, F64>()
  for key in [
    "escape", "p", "p", "up", "up", "backspace", "p", "down", "p", "down", "right", "escape", "p",
  ] {
    tab.press(key)
    heights[tab.texts(css(".prompt")).join("")] = tab.bounding_box(css(".lead")).height
  }

  expect heights.size == 8 and heights.values().min() == heights.values().max()
}

test "in any window, the notice of a short supply is in view and covers no cell or control" {
  set_time_limit(120s)
  screen = Screen(
    open_saved(:wild(:large, 3), [], marks: List.filled(37, List.filled(1, 4))),
    each(window_sizes),
  )
  screen.tab.click("Place marks")
  expect notice(screen.tab) == "Placed 7 leaves. The supply had none left for 15 marked cells."
  screen.expect_readable_notice()
}
