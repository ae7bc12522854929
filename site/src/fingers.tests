// Two fingers on a phone.
import test_tabs { BrowserTab, css }
import ./playing { cell, marks_on, notice, open_calm, open_saved, slide, stack, touch }

with test_tabs

fn is_zoomed(tab: BrowserTab) -> Bool { tab.bounding_box(css(".game")).width > 400.0 }

fn open_with_a_4_at_rim_2() -> BrowserTab {
  tab = open_calm("/?plant=4", on_phone: true)
  tab.tap(cell(8))
  tab.tap(stack("Rim", 4))
  tab
}

test "a pinch with a finger on a leaf zooms, and leaves the leaf in place" {
  tab = open_with_a_4_at_rim_2()
  for (first, second) in [(0, 8), (8, 0)] {
    for number in [first, second] { touch(tab, cell(number), finger: number + 1) }
    slide(tab, cell(0), -30.0, 52.0, finger: 1)
    slide(tab, cell(8), 30.0, -52.0, finger: 9)
    was_zoomed = is_zoomed(tab)
    for number in [first, second] { tab.finger_up(finger: number + 1) }
    expect tab.name_of(cell(8)) == "Rim 2: height 4" and notice(tab) == ""
    expect was_zoomed
  }

  tab.tap("Undo")
  expect tab.is_disabled("Undo") and tab.is_disabled("Start over")
}

test "a second finger ends a drag, and the next drag works" {
  tab = open_with_a_4_at_rim_2()
  touch(tab, cell(8))
  slide(tab, cell(7), 0.0, 0.0)
  expect tab.count(css(".carried")) == 1
  touch(tab, cell(0), finger: 2)
  for finger in [1, 2] { tab.finger_up(finger: finger) }
  expect [7, 8].map(number => tab.name_of(cell(number))) == ["Rim 1: bare", "Rim 2: height 4"]

  touch(tab, cell(8))
  slide(tab, cell(7), 0.0, 0.0)
  tab.finger_up()
  expect [7, 8].map(number => tab.name_of(cell(number))) == ["Rim 1: height 4", "Rim 2: bare"]
}

// Each kind of place that a finger can land on. A lone finger would make a move from most of them.
fn places() -> List<Text> {
  [cell(7), cell(8), cell(14), stack("Rim", 4), stack("Rim", 2), cell(0), "Pencil"]
}

// Rim 1 has the rim's only 2, and Rim 2 a 4. Rim 8 is marked and chosen, with Pencil on, so even a
// tap on a stack would be a move.
fn open_midway() -> BrowserTab {
  marks = marks_on([14], [2, 4])
  tab = open_saved(:on_trail(4), [0, 0, 0, 0, 0, 0, 0, 2, 4], marks: marks, on_phone: true)
  tab.press("p")
  tab
}

type Gesture = tap | pinch | first_drags_ahead | first_drags_on | second_drags_on

fn make(tab: BrowserTab, gesture: Gesture, first: Str, second: Str) {
  touch(tab, first)
  if gesture == :first_drags_ahead { slide(tab, first, 30.0, 0.0) }
  touch(tab, second, finger: 2)
  if gesture == :pinch {
    (from, to) = (tab.bounding_box(first), tab.bounding_box(second))
    right = to.x + to.width / 2.0 - from.x - from.width / 2.0
    down = to.y + to.height / 2.0 - from.y - from.height / 2.0
    share = 90.0 / right.hypot(down)
    slide(tab, second, right * share, down * share, finger: 2)
    expect is_zoomed(tab)
  }

  (early, late, place) = if gesture == :first_drags_on { (2, 1, first) } else { (1, 2, second) }
  tab.finger_up(finger: early)
  if gesture is :first_drags_on | :second_drags_on { slide(tab, place, 30.0, 0.0, finger: late) }
  expect tab.count(css(".carried")) == 0
  tab.finger_up(finger: late)
}

test "wherever two fingers land, they change nothing, and a pinch zooms" {
  set_time_limit(120s)
  (gesture, first) = (each(Gesture.all), each(places()))
  tab = open_midway()
  for second in places().filter(place => place != first) {
    tab.tap(cell(14))
    make(tab, gesture, first, second)
    expect tab.is_disabled("Undo") and notice(tab) == ""
  }
}

test "a second finger ends a drag even if it lands on a button that's disabled" {
  tab = open_with_a_4_at_rim_2()
  expect tab.is_disabled("Place marks")
  touch(tab, cell(8))
  slide(tab, cell(7), 0.0, 0.0)
  tab.finger_down(css(".lead"), tab.bounding_box(css(".lead")).width - 20.0, 15.0, finger: 2)
  expect tab.count(css(".carried")) == 0
}
