import test_tabs { BrowserTab, css, wait }
import ./playing {
  answer_to, cell, cell_names, cell_numbers, notice, open_calm, open_saved, set_leaf, set_leaves,
  set_marks, stack, supply,
}

with test_tabs

test "a leaf is placed by choosing the cell first, or the leaf first" {
  tab = open_calm("/?plant=4")
  expect supply(tab) == ["2×1", "4×2", "1×1", "3×1", "5×1"]
  expect tab.name_of(cell(1)) == "Inner ring 1: bare, tadpole needs depth 2"
  set_leaf(tab, 1, 1)
  expect tab.name_of(cell(1)) == "Inner ring 1: height 1, tadpole needs depth 2"
  tab.click(stack("Rim", 4))
  tab.click(cell(8))
  expect tab.name_of(cell(8)) == "Rim 2: height 4"
  expect supply(tab) == ["2×1", "4×1", "1×0", "3×1", "5×1"]
}

test "a leaf that's replaced or taken back returns to the supply" {
  tab = open_calm("/?plant=4")
  set_leaf(tab, 7, 4)
  set_leaf(tab, 7, 2)
  expect supply(tab)[..2] == ["2×0", "4×2"]
  expect tab.is_disabled("Take back")
  tab.click(cell(7))
  tab.click("Take back")
  expect supply(tab)[..2] == ["2×1", "4×2"]
  expect tab.name_of(cell(7)) == "Rim 1: bare"
}

test "a move that breaks a rule is refused, and the page says why" {
  tab = open_calm("/?plant=4")
  set_leaf(tab, 9, 4)
  expect notice(tab) == "That leaf is rooted, so it stays where it is."
  set_leaf(tab, 7, 2)
  expect notice(tab) == ""
  set_leaf(tab, 8, 2)
  expect notice(tab) == "This ring's supply has no leaf of that height left."
  tab.click(stack("Inner ring", 5))
  tab.click(cell(8))
  expect notice(tab) == "A leaf can only go in its own ring."
  expect supply(tab) == ["2×0", "4×2", "1×1", "3×1", "5×1"]
}

test "choosing the held leaf again puts it down" {
  tab = open_calm("/?plant=4")
  tab.click(stack("Rim", 4))
  tab.click(stack("Rim", 4))
  tab.click(cell(7))
  expect tab.name_of(cell(7)) == "Rim 1: bare"
}

test "the frog takes back a wrong leaf, and then places the right one" {
  tab = open_calm("/?plant=4")
  set_leaf(tab, 8, 2)
  tab.click("Ask the frog")
  expect notice(tab) == "The frog takes back the leaf at Rim 2. It doesn't belong there."
  expect tab.name_of(cell(8)) == "Rim 2: bare"
  tab.click("Ask the frog")
  expect notice(tab) == "The frog puts a 4 at Rim 2."
  expect tab.name_of(cell(8)) == "Rim 2: height 4"
}

test "the frog's approval doesn't outlast the leaves that she approved" {
  tab = open_saved(:on_trail(4), answer_to(:on_trail(4)))
  tab.click("Ask the frog")
  expect notice(tab) == "The frog wouldn't change a thing."
  tab.click("Start over")
  expect notice(tab) == ""
}

// The ways to change the leaves without choosing one.
type Change = undo | redo | start_over | other_tab

// Each change has something to do here, and all but starting over use up the rim's only 2.
fn open_midway() -> BrowserTab {
  tab = open_calm("/?plant=4")
  set_leaves(tab, [(7, 2), (7, 4), (8, 2)])
  tab.click("Undo")
  tab
}

fn make_change(tab: BrowserTab, change: Change) {
  match change {
    :undo => tab.press("ctrl+z")
    :redo => tab.click("Redo")
    :start_over => tab.click("Start over")
    :other_tab => set_leaf(open_calm("/?plant=4"), 14, 2)
  }

  wait(1s)
}

test "a notice goes as soon as the leaves change, however they do" {
  tab = open_midway()
  tab.click(cell(8))
  tab.press(each("r", "5"))
  expect notice(tab) != ""
  make_change(tab, each(Change.all))
  expect notice(tab) == ""
}

type Cause = refusal | no_rain | frog | place_marks | drag_off | empty_stack

fn cause_notice(tab: BrowserTab, cause: Cause) {
  match cause {
    :refusal => tab.press("5")
    :no_rain => tab.press("r")
    :frog => tab.click("Ask the frog")
    :place_marks => tab.press("m")
    :drag_off => tab.drag(cell(8), css("h2"))
    :empty_stack => tab.drag(stack("Rim", 2), cell(14))
  }
}

type RoundTrip = undo_and_redo | start_over_and_undo | step_and_undo | other_tab | other_plant

fn go_and_come_back(tab: BrowserTab, trip: RoundTrip) {
  match trip {
    :undo_and_redo => for name in ["Undo", "Redo"] { tab.click(name) }
    :start_over_and_undo => for name in ["Start over", "Undo"] { tab.click(name) }
    :step_and_undo => for name in ["Show a step", "Do it", "Undo"] { tab.click(name) }
    :other_tab => set_marks(open_calm("/?plant=4"), 4, [3, 3])
    :other_plant => {
      for name in ["Plants", "1. First cup"] { tab.click(name) }
      tab.back()
    }
  }

  wait(1s)
}

test "a notice that has gone stays gone, however the same leaves and marks come back" {
  set_time_limit(120s)
  tab = open_calm("/?plant=4")
  set_leaf(tab, 8, 2)
  set_marks(tab, 7, [4])
  cause_notice(tab, each(Cause.all))
  expect notice(tab) != ""
  before = tab.stored(:local, "progress")
  go_and_come_back(tab, each(RoundTrip.all))
  expect tab.stored(:local, "progress") == before
  expect notice(tab) == ""
}

test "a leaf stays in hand just as long as the supply has one" {
  tab = open_midway()
  tab.click(stack("Rim", 2))
  make_change(tab, each(Change.all))
  expect tab.is_visible("Now choose a cell for this 2.") == (supply(tab)[0] == "2×1")
}

const leaf_first = "Choose a leaf and a bare cell, or drag it there."

test "the page doesn't ask for a leaf first while that would replace the frog's" {
  tab = open_calm("/?plant=4")
  expect tab.is_visible(leaf_first)
  tab.click("Ask the frog")
  expect not tab.is_visible(leaf_first)
}

test "whichever cell is selected, doing as the prompt says places a leaf and changes no other" {
  tab = open_saved(:on_trail(4), [0, 0, 0, 0, 0, 0, 5, 4])
  first: Int? = each(none, 0, 1, 6, 7, 8, 9)
  if first is some(number) { tab.click(cell(number)) }
  before = cell_names(tab)
  prompt = tab.texts(css(".prompt")).join("")
  var target = 14
  if prompt == "Now choose a leaf from its ring." {
    target = first else panic("a cell is selected")
    tab.click(if target < 7 { stack("Inner ring", 1) } else { stack("Rim", 2) })
  } else if prompt == leaf_first {
    tab.click(stack("Rim", 2))
    tab.click(cell(target))
  } else {
    expect prompt.ends_with("choose a bare cell.")
    set_leaf(tab, target, 2)
  }

  after = cell_names(tab)
  expect cell_numbers(tab).filter(number => after[number] != before[number]) == [target]
  expect before[target].contains("bare")
}

test "an arrow key puts down the leaf in hand" {
  tab = open_calm("/?plant=4")
  tab.click(stack("Rim", 4))
  tab.press("up")
  tab.click(cell(7))
  expect tab.name_of(cell(7)) == "Rim 1: bare" and tab.attribute(cell(7), "aria-pressed") == "true"
  expect tab.is_disabled("Undo")
}

test "a click on the foliage puts down the leaf in hand" {
  tab = open_calm("/?plant=4")
  tab.click(stack("Rim", 4))
  expect not tab.is_visible(leaf_first)
  tab.point_at(css("#scene"), 10.0, 10.0)
  tab.pointer_down()
  tab.pointer_up()
  expect tab.is_visible(leaf_first)
  tab.click(cell(7))
  expect tab.name_of(cell(7)) == "Rim 1: bare"
}

test "a notice outlasts Hint, Show a step and Pencil, and goes when a cell is chosen" {
  tab = open_calm("/?plant=4")
  tab.click(cell(7))
  for key in ["5", "h", "s", "p"] {
    tab.press(key)
    expect notice(tab) == "This ring's supply has no leaf of that height left."
  }

  tab.click(cell(8))
  expect notice(tab) == "" and tab.count(css(".step")) == 1
}
