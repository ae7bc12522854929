import test_tabs { BrowserTab, TestColor, css, open_blank_tab, open_tab, wait }
import ./playing {
  answer_to, cell, cell_numbers, color_in, let_it_rain, notice, open_calm, open_saved, stack,
  supply, wait_for_paint, window_sizes,
}
import ./rules/plants { whole_trail }
import ./screens { Screen }

with test_tabs

test "the address chooses the plant" {
  expect open_calm("/?plant=4").texts(css("h2")) == ["The spillway"]
  expect open_calm("/?plant=large-7").texts(css("h2")) == ["A large wild plant"]
  expect open_calm("/?plant=nonsense").texts(css("h2")) == ["First cup"]
}

test "the example in README.md goes as it says" {
  tab = open_calm("/?plant=1")
  expect tab.texts(css("h2")) == ["First cup"] and supply(tab) == ["3×3"]
  expect tab.is_disabled("3 leaves to place")
  for number in [1, 3, 5] {
    tab.click(stack("Rim", 3))
    tab.click(cell(number))
  }

  let_it_rain(tab)
  expect tab.name_of(cell(0)) == "Heart: height 1, rooted, tadpole needs depth 2, water 2 deep"
  expect tab.texts(css(".won h3, .won p, .won button"))
    == ["Every pool is just right", "1 tadpole has a home.", "Next plant"]
}

test "the plant is painted" {
  tab = open_tab("/")
  wait(100ms)
  box = tab.bounding_box(css("#scene"))
  expect tab.color_at(css("#scene"), box.width / 2.0, box.height / 2.0).a == 255
}

test "each leaf is painted in its height's color, under its own button" {
  tab = open_calm("/?plant=1")
  wait_for_paint()
  (six, bare, one) =
    (color_in(tab, 6, 0.0, -0.3), color_in(tab, 1, 0.0, -0.3), color_in(tab, 0, 0.3, 0.1))
  expect six.g > six.r + 30 and one.r > one.g + 30 and bare.r < 60

  tab.drag(stack("Rim", 3), cell(1))
  wait_for_paint()
  three = color_in(tab, 1, 0.0, -0.3)
  expect three.r > 190 and three.g < 170
}

test "the page says what to do next" {
  tab = open_calm("/?plant=1")
  expect tab.is_visible("Choose a leaf and a bare cell, or drag it there.")
  tab.click(stack("Rim", 3))
  expect tab.is_visible("Now choose a cell for this 3.")
  tab.press("escape")
  tab.click(cell(1))
  expect tab.is_visible("Now choose a leaf from its ring.")
}

test "a large plant and its buttons fit on a phone" {
  tab = open_blank_tab()
  tab.add_touch_screen()
  tab.resize(360, 780)
  tab.visit("/?plant=14")
  expect not tab.overflows_horizontally(css("html"))
  expect tab.bounding_boxes(css("#board button")).all(box => box.x >= 0.0 and box.width >= 44.0)
  rain = tab.bounding_box(css("#rain"))
  expect rain.y + rain.height <= 780.0
}

test "random steps break nothing" {
  set_time_limit(120s)
  open_calm(each("/?plant=1", "/?plant=4")).run_random_steps(60)
}

test "the canvas marks the same tadpoles, dry cells and rooted leaves as the buttons name" {
  tab = open_calm("/?plant=4")
  tab.drag(stack("Rim", 4), cell(7))
  wait_for_paint()
  numbers = cell_numbers(tab)
  tags = numbers.map(number => color_in(tab, number, 0.0, -0.285))
  expect numbers.filter(number => tags[number] == TestColor { r: 201, g: 243, b: 255, a: 255 })
    == [0, 1]
  expect numbers.filter(number => tags[number] == TestColor { r: 246, g: 223, b: 168, a: 255 })
    == [4]
  expect color_in(tab, 7, -0.16, -0.02).r == 255 and color_in(tab, 18, -0.16, -0.02).r < 60
}

test "the plant shows in half of a phone's screen" {
  tab = open_calm("/?plant=4")
  tab.resize(390, 370)
  expect tab.bounding_box(css("#board")).width >= 240.0
}

test "in any window from 320 by 240 up, the cells are large enough to press and none is cut off" {
  set_time_limit(120s)
  tab = open_calm("/?plant=14")
  height = each(240, 370, 500, 900)
  for width in [320, 390, 480, 568, 639, 640, 800, 801, 1400] {
    tab.resize(width, height)
    stage = tab.bounding_box(css(".stage"))
    expect not tab.overflows_horizontally(css("html")) and stage.height <= F64(height)
    for box in tab.bounding_boxes(css("#board button")) {
      expect min(box.width, box.height) >= 30.0
      expect stage.x <= box.x and box.x + box.width <= stage.x + stage.width
      expect stage.y <= box.y and box.y + box.height <= stage.y + stage.height
    }
  }
}

test "a refusal can be seen on a phone, without scrolling" {
  tab = open_calm("/?plant=14")
  screen = Screen(tab, (375, 667))
  tab.click(stack("Rim", 4))
  tab.click(cell(1))
  expect notice(tab) == "A leaf can only go in its own ring."
  screen.expect_readable_notice()
}

// This plant has three rings of supply and a long lesson, and the frog's notice is the longest.
test "in any window, a notice can be seen with the plant, and covers no cell or control" {
  set_time_limit(120s)
  tab = open_calm("/?plant=large-1")
  tab.click(cell(12))
  tab.press("1")
  tab.click("Ask the frog")
  screen = Screen(tab, each(window_sizes))
  tab.focus("Plants")  // This scrolls back to the top.
  expect notice(tab).starts_with("The frog takes back the leaf at Middle ring")
  screen.expect_readable_notice()
}

test "on a phone, each trail plant opens with its lesson and every cell in view" {
  set_time_limit(120s)
  tab = open_calm("/")
  screen = Screen(tab, (375, 667))
  for plant in whole_trail() {
    tab.visit("/?plant={plant.name()}")
    expect tab.texts(css(".lesson")) == [plant.lesson()]
    expect screen.shows(css(".intro")) and screen.shows(css("#board"))
  }
}

test "on a phone, the next plant's lesson is in view however far the page was scrolled" {
  tab = open_saved(:on_trail(4), answer_to(:on_trail(4)))
  screen = Screen(tab, (375, 667))
  let_it_rain(tab)
  screen.scroll_to_the_end()
  expect not screen.shows(css(".intro"))
  tab.click("Next plant")
  expect tab.texts(css("h2")) == ["Two terraces"] and screen.shows(css(".intro"))
}
