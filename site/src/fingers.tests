// Two fingers on a phone.
import test_tabs { BrowserTab, css }
import ./playing { cell, notice, open_calm, slide, stack, touch }

with test_tabs

fn is_zoomed(tab: BrowserTab) -> Bool { tab.bounding_box(css(".game")).width > 400.0 }

fn open_with_a_4_at_rim_2() -> BrowserTab {
  tab = open_calm("/?plant=4", on_phone: true)
  tab.tap(cell(8))
  tab.tap(stack("Rim", 4))
  tab
}

test "a pinch with a finger on a leaf zooms, and leaves the leaf in place" {
  tab = open_with_a_4_at_rim_2()
  for (first, second) in [(0, 8), (8, 0)] {
    for number in [first, second] { touch(tab, cell(number), finger: number + 1) }
    slide(tab, cell(0), -30.0, 52.0, finger: 1)
    slide(tab, cell(8), 30.0, -52.0, finger: 9)
    was_zoomed = is_zoomed(tab)
    for number in [first, second] { tab.finger_up(finger: number + 1) }
    expect tab.name_of(cell(8)) == "Rim 2: height 4" and notice(tab) == ""
    expect was_zoomed
  }

  tab.tap("Undo")
  expect tab.is_disabled("Undo") and tab.is_disabled("Start over")
}

test "a second finger ends a drag, and the next drag works" {
  tab = open_with_a_4_at_rim_2()
  touch(tab, cell(8))
  slide(tab, cell(7), 0.0, 0.0)
  expect tab.count(css(".carried")) == 1
  touch(tab, cell(0), finger: 2)
  for finger in [1, 2] { tab.finger_up(finger: finger) }
  expect [7, 8].map(number => tab.name_of(cell(number))) == ["Rim 1: bare", "Rim 2: height 4"]

  touch(tab, cell(8))
  slide(tab, cell(7), 0.0, 0.0)
  tab.finger_up()
  expect [7, 8].map(number => tab.name_of(cell(number))) == ["Rim 1: height 4", "Rim 2: bare"]
}
