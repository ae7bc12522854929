import test_tabs { BrowserTab, css, wait }
import ./playing {
  answer_to, cell, leaky, let_it_rain, notice, open_calm, open_saved, set_leaves, window_sizes,
}
import ./rules/plants { Plant }
import ./screens { Screen }

with test_tabs

// The hint's title and its sentence, which have to be readable.
fn Screen.readable_hint(self) -> List<Text> {
  @expect_readable(css(".hint h3, .hint small, .hint p"))
  expect @way_to_next_hint() is not none
  words = @tab.texts(css(".hint h3, .hint p"))
  expect words.size == 2
  words
}

fn Screen.expect_readable_hint(self) { _ = @readable_hint() }

fn Screen.way_to_next_hint(self) -> Text? {
  ways = [css("button", text: "Next hint"), css("button[aria-label$='next hint']")]
  ways.first_where(way => @tab.is_visible(way) and @shows_in_panel(way))
}

test "a hint that has nothing to trace can be read on a phone" {
  screen = Screen(open_calm("/?plant=9"), (375, 667))
  screen.tab.click("Hint")
  expect screen.readable_hint()
    == ["Nothing to trace yet", "Give this cell a leaf, and a hint can follow its water out."]
}

test "a large plant's hint can be read on a phone, whichever way up it's held" {
  screen = Screen(open_calm("/?plant=15"), each((667, 375), (390, 750), (320, 480)))
  screen.tab.click("Hint")
  expect screen.readable_hint() == [
    "Under water so far",
    "To stay dry, this leaf needs a way out at 4, but its lowest escape so far is at 6.",
  ]
}

test "after a wrong rain on a phone, each leak's hint can be read" {
  screen = Screen(open_calm("/?plant=4"), (375, 667))
  leak: List<Text> = ["A leak", "This tadpole needs the water to stand at 3, but it escapes at 2."]
  set_leaves(screen.tab, leaky)
  let_it_rain(screen.tab)
  expect screen.readable_hint() == leak
  screen.tab.click(screen.way_to_next_hint() else panic("no way to the next hint is in view"))
  expect screen.tab.texts(css(".hint small")) == ["Heart"]
  expect screen.readable_hint() == leak
}

// Each ring's loose leaves go round it from the lowest, which is complete but wrong.
fn open_in_rising_order(plant: Plant) -> BrowserTab {
  puzzle = plant.puzzle()
  var heights = List.filled(puzzle.rosette.cell_count, 0)
  for ring in 1..=puzzle.rosette.rim {
    loose = puzzle.rosette.cells_of(ring).filter(number => not puzzle.is_rooted[number])
    for at, number in loose { heights[number] = puzzle.supply(ring)[at] }
  }

  open_saved(plant, heights)
}

// This plant has three rings of supply and a long lesson, and the frog's notice is the longest.
test "in any window, however a hint opens or moves, it can be read with the whole plant" {
  set_time_limit(120s)
  tab = open_in_rising_order(:wild(:large, 1))
  screen = Screen(tab, each(window_sizes))
  tab.click("Hint")
  screen.expect_readable_hint()

  tab.click("Next hint")
  screen.expect_readable_hint()

  screen.scroll_to_the_end()
  tab.press("h")
  screen.expect_readable_hint()

  // The second time, the hint is already on this clue.
  for _ in 0..2 {
    screen.scroll_to_the_end()
    tab.click(cell(12))
    screen.expect_readable_hint()
  }

  tab.click("Let it rain")
  screen.scroll_to_the_end()
  wait(3s)
  screen.expect_readable_hint()

  tab.click("Ask the frog")
  tab.press("h")
  screen.expect_readable_hint()
  expect notice(tab).starts_with("The frog takes back the leaf at")
  screen.expect_readable_notice()
}

// This is the longest of a hint's sentences.
test "in any window, the hint for too tall a leaf can be read with the whole plant" {
  set_time_limit(120s)
  tab = open_saved(:on_trail(13), [0, 0, 0, 0, 0, 4])
  screen = Screen(tab, each(window_sizes))
  tab.click(cell(5))
  tab.press("h")
  expect screen.readable_hint()[0] == "Too tall a leaf"
}

test "a raised plant's verdict doesn't push the way to the next hint out of view" {
  tab = open_saved(:on_trail(14), answer_to(:on_trail(14)))
  screen = Screen(tab, (1280, 641))
  let_it_rain(tab)
  tab.click("Ask the frog")
  tab.click("Hint")
  screen.scroll_to_the_end()
  tab.press("h")
  screen.expect_readable_hint()
}
