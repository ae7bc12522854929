import test_tabs { css }
import ./playing { cell, notice, open_before_chain, open_calm, set_marks, window_sizes }
import ./screens { Screen }

with test_tabs

fn expect_readable_step(screen: Screen) {
  tab = screen.tab
  screen.expect_readable(css(".step h3, .step small, .step p"))
  expect screen.shows_in_panel("Do it")

  // None of the words are scrolled out of their own box.
  (links, last) = (tab.bounding_box(css(".links")), tab.bounding_box(css(".links p:last-child")))
  expect last.y + last.height <= links.y + links.height + 1.0
}

test "on a phone, a step's words and Do it are in view with every cell of a large plant" {
  screen = Screen(open_calm("/?plant=large-3"), (375, 667))
  set_marks(screen.tab, 7, [1, 2, 3, 4, 5])
  screen.tab.click("Show a step")
  expect_readable_step(screen)
}

// These are the longest steps that came up on 24,000 wild plants.
test "in any window, a chain of three links can be read with the whole plant" {
  set_time_limit(120s)
  tab = open_before_chain(:wild(:large, each(1751, 8475)), 3)
  for size in window_sizes {
    screen = Screen(tab, size)
    tab.click("Show a step")
    expect tab.count(css(".step p")) == 3
    expect_readable_step(screen)
    screen.scroll_to_the_end()
    tab.press("s")
    expect_readable_step(screen)
    tab.press("r")
    expect notice(tab) != ""
    expect_readable_step(screen)
    tab.press("escape")
  }
}
