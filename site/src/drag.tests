import json
import test_tabs { BrowserTab, css, wait }
import ./playing {
  cell, marks_on, notice, open_calm, open_saved, set_leaves, set_marks, stack, supply,
}
import ./rules/attempt { Attempt }
import ./rules/plants { Plant }
import ./rules/progress { Progress }

with test_tabs

test "leaves are dragged from the supply, onto each other, and off the plant" {
  tab = open_calm("/?plant=4")
  tab.drag(stack("Rim", 4), cell(7))
  tab.drag(stack("Rim", 2), cell(8))
  tab.drag(cell(7), cell(8))
  expect [7, 8].map(number => tab.name_of(cell(number))) == ["Rim 1: height 2", "Rim 2: height 4"]
  expect tab.count(css("[aria-pressed=true], .carried")) == 0
  tab.drag(cell(8), css("h2"))
  expect supply(tab)[..2] == ["2×0", "4×2"]
}

test "a leaf that's dragged off the plant gets a notice, and a swap or Take back doesn't" {
  tab = open_calm("/?plant=4")
  set_leaves(tab, [(7, 4), (8, 2)])
  tab.drag(cell(7), cell(8))
  expect notice(tab) == ""
  tab.drag(cell(8), css("h2"))
  expect notice(tab) == "Took back the 4 from Rim 2."
  tab.click(cell(7))
  tab.click("Take back")
  expect tab.name_of(cell(7)) == "Rim 1: bare" and notice(tab) == ""
}

test "a drop on another ring or on a rooted leaf changes nothing" {
  tab = open_calm("/?plant=4")
  set_leaves(tab, [(7, 4)])
  tab.drag(cell(7), cell(1))
  expect notice(tab) == "A leaf can only go in its own ring."
  tab.drag(cell(7), cell(9))
  expect notice(tab) == "That leaf is rooted, so it stays where it is."
  expect tab.name_of(cell(7)) == "Rim 1: height 4"
}

test "a drag that's interrupted leaves the leaf where it was" {
  tab = open_calm("/?plant=4")
  set_leaves(tab, [(7, 4)])
  tab.finger_down(cell(7), 60.0, 60.0)
  tab.finger_move(cell(14), 60.0, 60.0)
  expect tab.texts(css(".carried")) == ["4"]
  tab.cancel_touch()
  expect tab.count(css(".carried")) == 0 and tab.name_of(cell(7)) == "Rim 1: height 4"

  tab.hover(cell(7))
  tab.pointer_down()
  tab.point_at(cell(14), 60.0, 60.0)
  tab.press("escape")
  tab.pointer_up()
  expect tab.name_of(cell(7)) == "Rim 1: height 4"

  // The next click still counts.
  tab.click(cell(7))
  expect tab.is_enabled("Take back")
}

test "a drag from an empty stack is refused even with Pencil on, and a click there still marks" {
  tab = open_calm("/?plant=4")
  set_leaves(tab, [(14, 2)])
  set_marks(tab, 7, [2, 4])
  tab.click("Pencil")
  tab.drag(stack("Rim", 2), cell(8))
  expect [7, 8, 14].map(number => tab.name_of(cell(number)))
    == ["Rim 1: bare, marked 2 and 4", "Rim 2: bare", "Rim 8: height 2"]
  expect notice(tab) == "This ring's supply has no leaf of that height left."
  tab.click(cell(7))
  tab.click(stack("Rim", 2))
  expect tab.name_of(cell(7)) == "Rim 1: bare, marked 4"
}

// This has the marks that are under leaves too.
fn saved_attempt(tab: BrowserTab) -> Attempt {
  text = tab.stored(:local, "progress") else panic("the plant has been saved")
  json.decode<Progress>(text).resume(:on_trail(4), Plant.on_trail(4).puzzle())
}

// Rim 1 is bare and Rim 2 has the rim's only 2. Both are marked.
fn open_with_marks() -> BrowserTab {
  open_saved(:on_trail(4), [0, 0, 0, 0, 0, 0, 0, 0, 2], marks: marks_on([7, 8], [2, 4]))
}

// Two bare cells, a leaf, a rooted leaf, a stack and an empty stack.
fn places() -> List<Text> {
  [cell(7), cell(14), cell(8), cell(9), stack("Rim", 4), stack("Rim", 2)]
}

test "a drag changes no mark, and no cell but where it starts or ends, and loses no leaf in silence" {
  set_time_limit(120s)
  tab = open_with_marks()
  before = saved_attempt(tab)
  if each(true, false) { tab.press("p") }
  (from, chosen) = (each(places()), each(cell(7), stack("Rim", 4)))
  for to in places().filter(place => place != from) + [css("h2")] {
    tab.press("escape")
    tab.click(chosen)
    tab.drag(from, to)
    after = saved_attempt(tab)
    expect after.marks == before.marks
    if after.bare_count() > before.bare_count() { expect notice(tab).starts_with("Took back") }
    for number, leaf in after.leaves {
      expect leaf == before.leaves[number] or [from, to].has(cell(number))
    }

    tab.press("ctrl+z")
  }
}

test "a click that slips on a bare cell still chooses it, or places the leaf in hand" {
  tab = open_calm("/?plant=4")
  is_leaf_first = each(true, false)
  if is_leaf_first { tab.click(stack("Rim", 4)) }
  tab.point_at(cell(7), 50.0, 60.0)
  tab.pointer_down()
  tab.point_at(cell(7), 70.0, 60.0)
  tab.pointer_up()
  if not is_leaf_first { tab.click(stack("Rim", 4)) }
  expect tab.name_of(cell(7)) == "Rim 1: height 4"
}

test "a press that a key has interrupted doesn't end as a click" {
  tab = open_with_marks()
  tab.press("p")
  tab.click(cell(14))
  tab.hover(stack("Rim", each(2, 4)))
  tab.pointer_down()
  tab.press("4")
  tab.point_at(cell(7), 60.0, 60.0)
  tab.pointer_up()
  expect tab.name_of(cell(14)) == "Rim 8: bare, marked 4"
}

// Cell 9 is a 5, and its upper left part is drawn over cell 8.
test "a drop on a tall leaf doesn't go to the bare cell behind it" {
  tab = open_calm("/?plant=4")
  box = tab.bounding_box(cell(9))
  tab.hover(stack("Rim", 4))
  tab.pointer_down()
  tab.point_at(cell(9), box.width * 0.15, box.height * 0.3)
  tab.pointer_up()
  expect tab.name_of(cell(8)) == "Rim 2: bare"
  expect notice(tab) == "That leaf is rooted, so it stays where it is."
}

// Returns what a move did to these cells, or why it was refused, and takes it back.
fn report_and_undo(tab: BrowserTab, numbers: [Int]) -> List<Text> {
  done = numbers.map(number => tab.name_of(cell(number))) + [notice(tab)]
  tab.press(if tab.is_enabled("Undo") { "ctrl+z" } else { "escape" })
  done
}

// These are shares of a cell's width and height, just inside each of its corners.
const corners = [(0.5, 0.08), (0.92, 0.29), (0.92, 0.71), (0.5, 0.92), (0.08, 0.71), (0.08, 0.29)]

// Some of the corners are hidden by taller leaves, and those of the 5 in cell 6 hide a bare cell.
test "a leaf that's dropped in any corner of a cell goes where a click there would put it" {
  set_time_limit(120s)
  tab = open_saved(:on_trail(4), [0, 0, 0, 0, 0, 0, 5])
  loose: List<Int> = [1, 4, 6, 7, 8, 14]
  number = each(loose)
  leaf = if number < 7 { stack("Inner ring", 1) } else { stack("Rim", 2) }
  (stage, box) = (tab.bounding_box(css(".stage")), tab.bounding_box(cell(number)))
  for (across, down) in corners {
    (x, y) = (box.x - stage.x + box.width * across, box.y - stage.y + box.height * down)
    tab.click(leaf)
    tab.point_at(css(".stage"), x, y)
    tab.pointer_down()
    tab.pointer_up()
    clicked = report_and_undo(tab, loose)

    tab.hover(leaf)
    tab.pointer_down()
    tab.point_at(css(".stage"), x, y)
    tab.pointer_up()
    expect report_and_undo(tab, loose) == clicked
  }
}

test "a leaf from a stack goes back if it's dropped far away, and to the nearest cell if not" {
  tab = open_calm("/?plant=4")
  tab.drag(stack("Rim", 4), css("h1"))
  expect supply(tab)[1] == "4×2" and notice(tab) == "" and tab.is_disabled("Undo")
  tab.hover(stack("Rim", 4))
  tab.pointer_down()
  tab.point_at(cell(7), tab.bounding_box(cell(7)).width / 2.0, -10.0)
  tab.pointer_up()
  expect tab.name_of(cell(7)) == "Rim 1: height 4"
}

test "a move that's made during a drag ends it, and a refused one doesn't" {
  tab = open_calm("/?plant=4")
  set_leaves(tab, [(7, 4), (8, 2)])
  tab.hover(cell(7))
  tab.pointer_down()
  tab.point_at(cell(14), 60.0, 60.0)
  tab.press("r")
  expect tab.texts(css(".carried")) == ["4"]
  if each(true, false) { tab.press("ctrl+z") } else { set_marks(open_calm("/?plant=4"), 4, [3]) }
  wait(1s)
  expect tab.count(css(".carried")) == 0
  tab.pointer_up()
  expect tab.name_of(cell(7)) == "Rim 1: height 4" and tab.name_of(cell(14)) == "Rim 8: bare"
  expect tab.count(css("[aria-pressed=true]")) == 0
}
