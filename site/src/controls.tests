import test_tabs { BrowserTab, css }
import ./playing { answer_to, cell, notice, open_calm, slide, stack, touch }
import ./rules/plants { Plant }
import ./rules/rosette { ring_of }
import ./screens { Screen, is_within }
import ./wording { ring_name }

with test_tabs

fn Screen.expect_rain_with_whole_plant(self) {
  expect @shows_in_panel(@tab.bounding_box("Let it rain"))
  expect @cell_count() == @tab.count(css("#board button"))
}

fn stack_for(plant: Plant, number: Int) -> Text {
  rosette = plant.puzzle().rosette
  stack(ring_name(rosette, ring_of(rosette.cells()[number])), answer_to(plant)[number])
}

test "on a phone, the last leaf brings Let it rain into view, and a swipe that takes it back says so" {
  set_time_limit(120s)
  tab = open_calm("/?plant=15", on_phone: true)
  (screen, puzzle) = (Screen(tab, (375, 667)), Plant.on_trail(15).puzzle())
  others = puzzle.rosette.cells().filter(number => not puzzle.is_rooted[number] and number != 9)
  for number in others + [9] {
    tab.tap(cell(number))
    tab.tap(stack_for(:on_trail(15), number))
  }

  screen.expect_rain_with_whole_plant()
  tab.reload()
  screen.expect_rain_with_whole_plant()
  expect screen.cell_count() == 37

  touch(tab, cell(9))
  slide(tab, cell(9), 0.0, -150.0)
  tab.finger_up()
  expect tab.name_of(cell(9)).starts_with("Middle ring 3: bare")
  expect tab.name_of(stack("Middle ring", 1)) == "Middle ring, height 1: 1 left"
  expect notice(tab) == "Took back the 1 from Middle ring 3."
  expect is_within(tab.bounding_box(css(".notice")), screen.window)
  tab.tap("Undo")
  expect tab.name_of(cell(9)).starts_with("Middle ring 3: height 1") and notice(tab) == ""
}
