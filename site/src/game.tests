import test_tabs { css, wait }
import ./playing {
  answer, cell, cells_painted_wet, color_in, leaky, let_it_rain, open_calm, set_leaf, set_leaves,
}
import ./reading { verdicts }

with test_tabs

test "it can't rain until every cell has a leaf" {
  tab = open_calm("/?plant=4")
  expect tab.is_disabled("6 leaves to place")
  set_leaves(tab, answer[1..])
  expect tab.is_disabled("1 leaf to place")
  set_leaf(tab, 1, 1)
  expect tab.is_enabled("Let it rain")
}

test "the right leaves fill the pool to the tadpoles' depths" {
  tab = open_calm("/?plant=4")
  set_leaves(tab, answer)
  expect cells_painted_wet(tab).is_empty() and tab.count(css(".verdict")) == 0
  let_it_rain(tab)
  expect cells_painted_wet(tab) == [0, 1]
  expect color_in(tab, 1, -0.3, 0.05).g < color_in(tab, 0, -0.3, 0.05).g  // Deeper is darker.
  expect tab.name_of(cell(1)) == "Inner ring 1: height 1, tadpole needs depth 2, water 2 deep"
  expect tab.name_of(cell(4)) == "Inner ring 4: height 3, dry mark, water 0 deep"
  expect tab.is_visible("Every pool is just right") and tab.is_visible("2 tadpoles have a home.")
}

test "the rain fills a wrong attempt too, and marks the clues that it misses" {
  tab = open_calm("/?plant=4")
  set_leaves(tab, leaky)
  let_it_rain(tab)
  tab.click("Close the hint")  // It shades the cells that are off its route.
  expect cells_painted_wet(tab) == [1]
  expect tab.texts(css(".verdict")) == ["The rain missed 2 of 3 clues."]
  expect verdicts(tab, :medium).filter(word => word != "") == ["cross", "cross", "tick"]
}

test "changing a leaf while it rains stops the rain, and no verdict follows" {
  tab = open_calm("/?plant=4")
  set_leaves(tab, answer)
  tab.click("Let it rain")
  wait(1s)
  tab.click(cell(7))
  tab.click("Take back")
  set_leaf(tab, 7, 4)
  wait(3s)
  expect cells_painted_wet(tab).is_empty() and tab.count(css(".verdict")) == 0
}

test "undo and redo step through the moves, and starting over can be undone" {
  tab = open_calm("/?plant=4")
  expect tab.is_disabled("Undo") and tab.is_disabled("Redo") and tab.is_disabled("Start over")
  set_leaves(tab, [(7, 4), (7, 2)])
  tab.click("Undo")
  expect tab.name_of(cell(7)) == "Rim 1: height 4"
  tab.click("Redo")
  tab.click("Start over")
  expect tab.name_of(cell(7)) == "Rim 1: bare"
  tab.click("Undo")
  expect tab.name_of(cell(7)) == "Rim 1: height 2"
}

test "undoing after the rain dries the plant" {
  tab = open_calm("/?plant=4")
  set_leaves(tab, answer)
  let_it_rain(tab)
  tab.click("Undo")
  expect tab.count(css(".verdict")) == 0 and tab.is_disabled("1 leaf to place")
}

test "the leaves and a raised plant's pools are still there after a reload" {
  tab = open_calm("/?plant=4")
  set_leaves(tab, answer[..2])
  tab.reload()
  expect tab.name_of(cell(4)) == "Inner ring 4: height 3, dry mark" and tab.is_disabled("Undo")
  set_leaves(tab, answer[2..])
  tab.reload()
  expect tab.count(css(".verdict")) == 0
  let_it_rain(tab)
  tab.reload()
  expect tab.is_visible("Every pool is just right")
}

test "two tabs on one plant see each other's moves, and neither can undo the other's" {
  (first, second) = (open_calm("/?plant=4"), open_calm("/?plant=4"))
  set_leaf(first, 7, 4)
  set_leaf(second, 14, 2)
  wait(1s)
  expect second.name_of(cell(7)) == "Rim 1: height 4"
  expect first.name_of(cell(14)) == "Rim 8: height 2" and first.is_disabled("Undo")
}

test "the game goes on if what's saved can't be read, or nothing can be saved" {
  tab = open_calm("/?plant=4")
  tab.store(:local, "progress", "[nonsense")
  tab.reload()
  tab.set_storage_full(true)
  set_leaves(tab, answer)
  let_it_rain(tab)
  expect tab.is_visible("Every pool is just right")
}

test "with full motion, the pool fills gradually while it rains" {
  tab = open_calm("/?plant=4")
  set_leaves(tab, answer)
  tab.set_reduced_motion(false)
  tab.click("Let it rain")
  wait(400ms)
  expect not cells_painted_wet(tab).has(0)
  wait(4s)
  expect cells_painted_wet(tab).has(0)
}

test "Let it rain is bright only while it's the way to go on" {
  tab = open_calm("/?plant=4")
  bright = css("#rain.bright")
  set_leaves(tab, leaky)
  let_it_rain(tab)
  expect tab.count(bright) == 1
  tab.drag(cell(8), cell(14))
  expect tab.count(bright) == 1
  let_it_rain(tab)
  expect tab.count(bright) == 0 and tab.is_enabled("Let it rain") and tab.is_visible("Next plant")
}
