import test_tabs { BrowserTab, css, wait }
import ./playing {
  answer, cell, cells_painted_wet, let_it_rain, notice, open_calm, set_leaf, set_leaves, set_marks,
  stack, supply,
}

with test_tabs

// The marks on a cell, as a screen reader has them.
fn marks(tab: BrowserTab, number: Int) -> Text {
  name = tab.name_of(cell(number))
  (_, some(rest)) = name.cut_text(", marked ") else return ""
  rest.cut_text(", tadpole").0.cut_text(", dry").0
}

test "keys add and remove marks, which are undone and saved, and leave the supply alone" {
  tab = open_calm("/?plant=4")
  expect not tab.is_checked("Pencil")
  tab.click("Pencil")
  tab.click(cell(1))
  for key in ["1", "3", "5", "5"] { tab.press(key) }
  expect tab.name_of(cell(1)) == "Inner ring 1: bare, marked 1 and 3, tadpole needs depth 2"
  expect supply(tab) == ["2×1", "4×2", "1×1", "3×1", "5×1"]
  expect tab.is_disabled("6 leaves to place")
  tab.press("2")
  expect notice(tab) == "This ring was given no leaf of that height."
  tab.click(cell(0))
  tab.press("1")
  expect notice(tab) == "Only a bare cell can be marked."
  tab.click("Undo")
  expect marks(tab, 1) == "1, 3 and 5" and tab.is_checked("Pencil")
  tab.reload()
  expect marks(tab, 1) == "1, 3 and 5" and not tab.is_checked("Pencil")
}

test "a leaf covers marks, Take back uncovers and then rubs them out, and Start over clears them" {
  tab = open_calm("/?plant=4")
  set_marks(tab, 1, [1, 3])
  tab.click(stack("Inner ring", 3))
  expect tab.name_of(cell(1)) == "Inner ring 1: height 3, tadpole needs depth 2"
  tab.press("p")
  set_leaf(tab, 4, 3)
  expect marks(tab, 4) == "3" and supply(tab)[3] == "3×0"
  tab.click(cell(1))
  tab.click("Take back")
  expect marks(tab, 1) == "1 and 3"
  tab.click("Take back")
  expect marks(tab, 1) == "" and tab.is_disabled("Take back")
  tab.click("Start over")
  expect marks(tab, 4) == "" and tab.is_disabled("Start over")
  tab.click("Undo")
  expect marks(tab, 4) == "3"
}

test "a height can be chosen before the cell, even from an empty stack, but only for its own ring" {
  tab = open_calm("/?plant=4")
  set_leaf(tab, 1, 3)
  tab.press("p")
  tab.click(stack("Inner ring", 3))
  expect tab.is_visible("Now choose a cell to mark with 3.")
  tab.click(cell(7))
  expect notice(tab) == "Mark a cell from its own ring's stacks."
  tab.click(cell(1))
  expect notice(tab) == "Only a bare cell can be marked."
  tab.click(cell(4))
  tab.click(cell(6))
  for height in [1, 5] { tab.click(stack("Inner ring", height)) }
  expect [4, 6, 7].map(number => marks(tab, number)) == ["3", "1 and 5", ""]
}

test "with Pencil on, dragging and the frog still move leaves, and the marks stay in their cell" {
  tab = open_calm("/?plant=4")
  set_marks(tab, 7, [2])
  tab.press("p")
  tab.drag(stack("Rim", 4), cell(7))
  expect tab.name_of(cell(7)) == "Rim 1: height 4"
  tab.drag(cell(7), cell(8))
  expect marks(tab, 7) == "2" and tab.name_of(cell(8)) == "Rim 2: height 4"
  tab.click(cell(7))
  tab.click("Ask the frog")
  expect notice(tab) == "The frog puts a 4 at Rim 1." and tab.name_of(cell(7)) == "Rim 1: height 4"
  tab.press("backspace")
  expect marks(tab, 7) == "2"
}

test "wrong marks change neither a hint nor the rain" {
  tab = open_calm("/?plant=4")
  tab.click(cell(1))
  tab.click("Hint")
  before = tab.texts(css(".hint"))
  set_marks(tab, 1, [5])
  set_marks(tab, 7, [2])
  expect tab.texts(css(".hint")) == before
  set_leaves(tab, answer)
  let_it_rain(tab)
  expect cells_painted_wet(tab) == [0, 1] and tab.is_visible("Every pool is just right")
}

test "two tabs see each other's marks, and neither can undo the other's" {
  (first, second) = (open_calm("/?plant=4"), open_calm("/?plant=4"))
  set_marks(first, 1, [1])
  set_marks(second, 1, [5])
  wait(1s)
  expect marks(first, 1) == "1 and 5"
    and marks(second, 1) == "1 and 5"
    and first.is_disabled("Undo")
}

test "a mark puts a wild plant on the list of unfinished ones" {
  tab = open_calm("/?plant=large-3")
  set_marks(tab, 7, [1, 2, 3, 4, 5])
  tab.click("Plants")
  expect tab.texts(css(".unfinished button")) == ["large 3 22 leaves to place"]
}

test "the keys still work while the switch has the focus" {
  tab = open_calm("/?plant=4")
  tab.click(cell(1))
  tab.click("Pencil")
  tab.press("3")
  tab.press("p")
  expect marks(tab, 1) == "3" and not tab.is_checked("Pencil")
}

test "switching Pencil off drops a height that has run out, and another plant leaves it on" {
  tab = open_calm("/?plant=4")
  set_leaf(tab, 14, 2)
  tab.click("Pencil")
  tab.click(stack("Rim", 2))
  expect tab.texts(css(".prompt")) == ["Now choose a cell to mark with 2."]
  for _ in 0..2 { tab.click("Pencil") }
  expect tab.count(css("[aria-pressed=true]")) == 0
  expect tab.texts(css(".prompt")) == ["Choose a bare cell and a height to mark."]
  for name in ["Plants", "1. First cup"] { tab.click(name) }
  expect tab.texts(css("h2")) == ["First cup"] and tab.is_checked("Pencil")
}
