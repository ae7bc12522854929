import test_tabs { css }
import ./playing { answer, cell, let_it_rain, open_calm, set_leaf, set_leaves }

with test_tabs

test "raising a plant leads on to the next, and shows its pools in the picker" {
  tab = open_calm("/")
  expect tab.address() == "/?plant=1"
  for number in [1, 3, 5] {
    tab.click(cell(number))
    tab.press("3")
  }

  let_it_rain(tab)
  tab.click("Next plant")
  expect tab.texts(css("h2")) == ["Mind the gap"] and tab.count(css(".verdict")) == 0
  tab.click("Plants")
  expect tab.is_visible("1 of 15 raised") and tab.is_visible("1. First cup, raised")
  expect tab.count(css(".stop .wet")) == 1
  tab.visit("/")
  expect tab.texts(css("h2")) == ["Mind the gap"]
}

test "going to a smaller plant drops the hint, the selection and the undo of the last one" {
  tab = open_calm("/?plant=4")
  set_leaf(tab, 14, 2)
  tab.click("Hint")
  tab.click(cell(18))
  tab.click("Plants")
  tab.click("1. First cup")
  expect tab.count(css(".hint, [aria-pressed=true]")) == 0 and tab.is_disabled("Undo")
  tab.back()
  expect tab.name_of(cell(14)) == "Rim 8: height 2"
}

test "leaving in the rain raises neither plant" {
  tab = open_calm("/?plant=4")
  set_leaves(tab, answer)
  tab.click("Let it rain")
  tab.click("Plants")
  tab.click("5. Two terraces")
  test_tabs.wait(3s)
  tab.click("Plants")
  expect tab.is_visible("0 of 15 raised")
}

test "a wild plant is the same for anyone who has its address" {
  tab = open_calm("/")
  tab.click("Plants")
  tab.click("Today's plant")
  expect tab.address() == "/?plant=large-20270301" and tab.count(css("#board button")) == 37
  tab.click("Plants")
  tab.click("Grow a medium one")
  cells = List.filled_by(19, number => tab.name_of(cell(number)))
  tab.reload()
  expect List.filled_by(19, number => tab.name_of(cell(number))) == cells
}
