import test_tabs { css, wait }
import ./playing { cell, notice, open_calm, supply }

with test_tabs

test "a plant can be finished with the keys alone" {
  tab = open_calm("/?plant=1")
  for key in ["up", "up", "3", "down", "left", "3", "r"] { tab.press(key) }
  expect tab.is_focused(cell(5))
  expect notice(tab) == "It can only rain once every cell has a leaf."
  for key in ["right", "down", "3", "r"] { tab.press(key) }
  wait(3s)
  expect tab.is_visible("1 tadpole has a home.")
}

test "keys take a leaf back, undo that, and refuse a height that the ring lacks" {
  tab = open_calm("/?plant=4")
  tab.click(cell(7))
  for key in ["4", "backspace"] { tab.press(key) }
  expect tab.name_of(cell(7)) == "Rim 1: bare"
  tab.press("ctrl+z")
  tab.press("5")
  expect notice(tab) == "This ring's supply has no leaf of that height left."
  for key in ["7", "0", "escape", "2"] { tab.press(key) }
  expect tab.name_of(cell(7)) == "Rim 1: height 4"
}

test "keys don't reach the plant while the help is open" {
  tab = open_calm("/?plant=4")
  tab.click(cell(7))
  tab.click("How to play")
  tab.press("4")
  tab.click("Got it")
  expect tab.count(css("dialog")) == 0 and tab.name_of(cell(7)) == "Rim 1: bare"
}

test "tabbing onto the plant selects a cell, so that a height can be typed at once" {
  tab = open_calm("/?plant=4")
  tab.click(cell(7))
  tab.press("escape")
  tab.press_in("How to play", "tab")
  tab.press("4")
  expect tab.name_of(cell(7)) == "Rim 1: height 4"
}

test "the help explains Pencil and Show a step, and lists their keys" {
  tab = open_calm("/?plant=4")
  tab.click("How to play")
  expect tab.is_visible("Pencil keeps your notes.")
    and tab.is_visible("Show a step explains one deduction.")
  tab.click("Keys")
  expect tab.has_text(css(".shortcuts"), "Turn Pencil on or off")
    and tab.has_text(css(".shortcuts"), "Show a step")
}

test "the help explains Place marks, and lists its key" {
  tab = open_calm("/?plant=4")
  tab.click("How to play")
  expect tab.is_visible("Place marks turns single marks into leaves.")
  tab.click("Keys")
  row = tab.texts(css(".shortcuts dt")).find("Place marks") else panic("it isn't listed")
  expect tab.texts(css(".shortcuts dd"))[row] == "M"
}

test "Delete takes a leaf back, and the keys for Undo and Redo bring it and take it again" {
  tab = open_calm("/?plant=4")
  tab.click(cell(7))
  for key in ["4", "delete"] { tab.press(key) }
  expect tab.name_of(cell(7)) == "Rim 1: bare" and supply(tab)[1] == "4×2" and notice(tab) == ""
  tab.press("ctrl+z")
  expect tab.name_of(cell(7)) == "Rim 1: height 4" and notice(tab) == ""
  tab.press("ctrl+shift+z")
  expect tab.name_of(cell(7)) == "Rim 1: bare" and notice(tab) == ""
}
