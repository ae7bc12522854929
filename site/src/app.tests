import test_tabs { BrowserTab, TestColor, css, open_blank_tab, open_tab, wait }
import ./playing {
  answer_to, cell, cell_numbers, color_in, let_it_rain, notice, open_calm, open_saved, stack, wait_for_paint,
  window_sizes,
}
import ./rules/plants { whole_trail }

with test_tabs

test "the address chooses the plant" {
  expect open_calm("/?plant=4").texts(css("h2")) == ["The spillway"]
  expect open_calm("/?plant=large-7").texts(css("h2")) == ["A large wild plant"]
  expect open_calm("/?plant=nonsense").texts(css("h2")) == ["First cup"]
}

test "the plant is painted" {
  tab = open_tab("/")
  wait(100ms)
  box = tab.bounding_box(css("#scene"))
  expect tab.color_at(css("#scene"), box.width / 2.0, box.height / 2.0).a == 255
}

test "each leaf is painted in its height's color, under its own button" {
  tab = open_calm("/?plant=1")
  wait_for_paint()
  (six, bare, one) =
    (color_in(tab, 6, 0.0, -0.3), color_in(tab, 1, 0.0, -0.3), color_in(tab, 0, 0.3, 0.1))
  expect six.g > six.r + 30 and one.r > one.g + 30 and bare.r < 60

  tab.drag(stack("Rim", 3), cell(1))
  wait_for_paint()
  three = color_in(tab, 1, 0.0, -0.3)
  expect three.r > 190 and three.g < 170
}

test "the page says what to do next" {
  tab = open_calm("/?plant=1")
  expect tab.is_visible("Choose a leaf and a bare cell, or drag it there.")
  tab.click(stack("Rim", 3))
  expect tab.is_visible("Now choose a cell for this 3.")
  tab.press("escape")
  tab.click(cell(1))
  expect tab.is_visible("Now choose a leaf from its ring.")
}

test "a large plant and its buttons fit on a phone" {
  tab = open_blank_tab()
  tab.add_touch_screen()
  tab.resize(360, 780)
  tab.visit("/?plant=14")
  expect not tab.overflows_horizontally(css("html"))
  expect tab.bounding_boxes(css("#board button")).all(box => box.x >= 0.0 and box.width >= 44.0)
  rain = tab.bounding_box(css("#rain"))
  expect rain.y + rain.height <= 780.0
}

test "random steps break nothing" {
  set_time_limit(120s)
  open_calm(each("/?plant=1", "/?plant=4")).run_random_steps(60)
}

test "the canvas marks the same tadpoles, dry cells and rooted leaves as the buttons name" {
  tab = open_calm("/?plant=4")
  tab.drag(stack("Rim", 4), cell(7))
  wait_for_paint()
  numbers = cell_numbers(tab)
  tags = numbers.map(number => color_in(tab, number, 0.0, -0.285))
  expect numbers.filter(number => tags[number] == TestColor { r: 201, g: 243, b: 255, a: 255 })
    == [0, 1]
  expect numbers.filter(number => tags[number] == TestColor { r: 246, g: 223, b: 168, a: 255 })
    == [4]
  expect color_in(tab, 7, -0.16, -0.02).r == 255 and color_in(tab, 18, -0.16, -0.02).r < 60
}

test "the plant shows in half of a phone's screen" {
  tab = open_calm("/?plant=4")
  tab.resize(390, 370)
  expect tab.bounding_box(css("#board")).width >= 240.0
}

test "in any window from 320 by 240 up, the cells are large enough to press and none is cut off" {
  set_time_limit(120s)
  tab = open_calm("/?plant=14")
  height = each(240, 370, 500, 900)
  for width in [320, 390, 480, 568, 639, 640, 800, 801, 1400] {
    tab.resize(width, height)
    stage = tab.bounding_box(css(".stage"))
    expect not tab.overflows_horizontally(css("html")) and stage.height <= F64(height)
    for box in tab.bounding_boxes(css("#board button")) {
      expect min(box.width, box.height) >= 30.0
      expect stage.x <= box.x and box.x + box.width <= stage.x + stage.width
      expect stage.y <= box.y and box.y + box.height <= stage.y + stage.height
    }
  }
}

fn is_in_window(tab: BrowserTab, target: Str, height: Int) -> Bool {
  box = tab.bounding_box(target)
  box.y >= 0.0 and box.y + box.height <= F64(height)
}

test "a refusal can be seen on a phone, without scrolling" {
  tab = open_calm("/?plant=14")
  tab.resize(375, 667)
  tab.click(stack("Rim", 4))
  tab.click(cell(1))
  expect notice(tab) == "A leaf can only go in its own ring."
  expect is_in_window(tab, css(".notice"), 667)
}

// This plant has three rings of supply and a long lesson, and the frog's remark is the longest.
test "in any window, a notice can be seen with the plant, and covers no cell or control" {
  set_time_limit(120s)
  (width, height) = each(window_sizes)
  tab = open_calm("/?plant=large-1")
  tab.click(cell(12))
  tab.press("1")
  tab.click("Ask the frog")
  tab.resize(width, height)
  tab.focus("Plants")  // This scrolls back to the top.
  expect notice(tab).starts_with("The frog takes back the leaf at Middle ring")
  expect is_in_window(tab, css(".notice"), height)
  shown = tab.bounding_box(css(".notice"))
  for box in tab.bounding_boxes(css("button")) {
    is_beside = box.x + box.width <= shown.x or shown.x + shown.width <= box.x
    expect is_beside or box.y + box.height <= shown.y or shown.y + shown.height <= box.y
  }
}

test "on a phone, each trail plant opens with its lesson and every cell in view" {
  set_time_limit(120s)
  tab = open_calm("/")
  tab.resize(375, 667)
  for plant in whole_trail() {
    tab.visit("/?plant={plant.name()}")
    expect tab.texts(css(".lesson")) == [plant.lesson()]
    expect is_in_window(tab, css(".intro"), 667) and is_in_window(tab, css("#board"), 667)
  }
}

test "on a phone, the next plant's lesson is in view however far the page was scrolled" {
  tab = open_saved(:on_trail(4), answer_to(:on_trail(4)))
  tab.resize(375, 667)
  let_it_rain(tab)
  tab.scroll_by(css(".legend"), 0.0, 2000.0)
  expect not is_in_window(tab, css(".intro"), 667)
  tab.click("Next plant")
  expect tab.texts(css("h2")) == ["Two terraces"] and is_in_window(tab, css(".intro"), 667)
}
