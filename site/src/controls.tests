import test_tabs { BrowserTab, css, wait }
import ./playing {
  answer_to, cell, let_it_rain, marks_on, notice, open_calm, open_saved, slide, stack, stack_for,
  touch,
}
import ./rules/plants { Plant, whole_trail }
import ./screens { Screen }

with test_tabs

test "on a phone, the last leaf brings Let it rain into view, and a swipe that takes it back says so" {
  set_time_limit(120s)
  tab = open_calm("/?plant=15", on_phone: true)
  (screen, puzzle) = (Screen(tab, (375, 667)), Plant.on_trail(15).puzzle())
  others = puzzle.rosette.cells().filter(number => not puzzle.is_rooted[number] and number != 9)
  for number in others + [9] {
    tab.tap(cell(number))
    tab.tap(stack_for(tab, number, puzzle.answer[number]))
  }

  screen.expect_with_every_cell("Let it rain")
  tab.reload()
  screen.expect_with_every_cell("Let it rain")

  touch(tab, cell(9))
  slide(tab, cell(9), 0.0, -150.0)
  tab.finger_up()
  expect tab.name_of(cell(9)).starts_with("Middle ring 3: bare")
  expect tab.name_of(stack("Middle ring", 1)) == "Middle ring, height 1: 1 left"
  expect notice(tab) == "Took back the 1 from Middle ring 3."
  screen.expect_readable_notice()
  tab.tap("Undo")
  expect tab.name_of(cell(9)).starts_with("Middle ring 3: height 1") and notice(tab) == ""
}

test "on a phone, a complete plant opens with Let it rain in view, however it was scrolled" {
  set_time_limit(120s)
  plant = each(whole_trail() + [:wild(:medium, 1), :wild(:large, 1)])
  tab = open_saved(plant, answer_to(plant), on_phone: true)
  screen = Screen(tab, (375, 667))
  screen.expect_with_every_cell("Let it rain")
  expect plant is :wild(_, _) or screen.shows(css(".intro"))

  // With a hint, the page is left further down than it can go when it comes back.
  for key in ["escape", "h"] {
    tab.press(key)
    screen.scroll_to_the_end()
    tab.reload()
    wait(1s)
    screen.expect_with_every_cell("Let it rain")
  }

  tab.click("Plants")
  tab.click("Today's plant")
  screen.scroll_to_the_end()
  tab.back()
  screen.expect_with_every_cell("Let it rain")

  tab.press("h")
  screen.scroll_to_the_end()
  tab.forward()
  tab.back()
  wait(1s)
  screen.expect_with_every_cell("Let it rain")
}

type LastMove = tap | drag | key | place_marks | frog | do_it | undo | redo | swap_after_rain

// The plant starts with only this cell bare, and marked with its height.
fn complete(screen: Screen, plant: Plant, number: Int, move: LastMove, prepare: fn()) {
  (tab, height) = (screen.tab, answer_to(plant)[number])
  tab.click(cell(number))
  if move is :undo | :redo | :swap_after_rain { tab.press("m") }
  match move {
    :undo => tab.press("backspace")
    :redo => tab.press("ctrl+z")
    :swap_after_rain => let_it_rain(tab)
    else => {}
  }

  prepare()
  match move {
    :tap => tab.tap(stack_for(tab, number, height))
    :drag => tab.drag(stack_for(tab, number, height), cell(number))
    :key => tab.press("{height}")
    :place_marks => tab.tap("Place marks")
    :frog => tab.tap("Ask the frog")
    :do_it => for name in ["Show a step", "Do it"] { tab.tap(name) }
    :undo => tab.tap("Undo")
    :redo => tab.tap("Redo")
    :swap_after_rain => tab.drag(cell(number), cell(swappable_with(plant, number)))
  }
}

fn swappable_with(plant: Plant, number: Int) -> Int {
  puzzle = plant.puzzle()
  puzzle.rosette.cells_of(puzzle.rosette.rim).first_where(
    other => not puzzle.is_rooted[other] and puzzle.answer[other] != puzzle.answer[number]
  ) else panic("the rim has leaves of two heights")
}

// Plant 2 has the longest lesson, and plant 15 the most stacks.
test "on a phone, any move that completes a plant leaves Let it rain in view, and an open hint too" {
  set_time_limit(120s)
  (plant, move) = (Plant.on_trail(each(2, 15)), each(LastMove.all))
  puzzle = plant.puzzle()
  last = puzzle.rosette.cells().last_where(number => not puzzle.is_rooted[number])
    else panic("it has a leaf to place")
  var heights = answer_to(plant)
  marks = marks_on([last], [heights[last]])
  heights[last] = 0
  for (has_hint, is_scrolled) in [(true, false), (false, true), (true, true)] {
    screen = Screen(open_saved(plant, heights, marks: marks, on_phone: true), (375, 667))
    complete(screen, plant, last, move, () => {
      if has_hint { screen.tab.press("h") }
      if is_scrolled { screen.scroll_to_the_end() }
    })

    screen.expect_with_every_cell("Let it rain")
    if has_hint and move != :do_it { expect screen.shows_in_panel(css("#hint-words")) }

    screen.tab.close()
  }
}
