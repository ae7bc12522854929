// Which layout a window gets, on either side of each size where that changes.
import test_tabs { BrowserTab, css }
import ./playing { answer_to, open_saved }

with test_tabs

// Plant 4 is complete and dry, and has a hint open.
fn open_in_window(width: Int, height: Int) -> BrowserTab {
  tab = open_saved(:on_trail(4), answer_to(:on_trail(4)))
  tab.press("h")
  tab.resize(width, height)
  tab
}

fn is_above(tab: BrowserTab, upper: Str, lower: Str) -> Bool {
  box = tab.bounding_box(css(upper))
  box.y + box.height <= tab.bounding_box(css(lower)).y
}

test "in a narrow window over 512 pixels high, the lesson is on top and Let it rain comes early" {
  tab = open_in_window(375, 513)
  expect is_above(tab, ".lesson", "#cell-7") and is_above(tab, "#rain", ".ring.dashed")
  tab.resize(375, 512)
  expect is_above(tab, ".ring.dotted", "#rain") and is_above(tab, "#rain", ".lesson")
}

test "the panel is under the plant in a narrow window, and beside it in any other" {
  (narrow, wide, height) = each((800, 801, 900), (639, 640, 600))
  tab = open_in_window(narrow, height)
  expect is_above(tab, ".stage", ".panel")
  tab.resize(wide, height)
  (stage, panel) = (tab.bounding_box(css(".stage")), tab.bounding_box(css(".panel")))
  expect stage.x + stage.width <= panel.x and not is_above(tab, ".stage", ".panel")
}

test "up to 640 pixels high, the main buttons share a row and a hint has its own Next" {
  tab = open_in_window(1280, 640)
  expect tab.bounding_box("Next hint").y == tab.bounding_box("Let it rain").y
  expect tab.is_visible("Go to the next hint")
  tab.resize(1280, 641)
  expect is_above(tab, ".main-buttons button:nth-child(2)", "#rain")
  expect is_above(tab, ".main-buttons button:first-child", "#rain")
  expect not tab.is_visible("Go to the next hint")
}
