import test_tabs { BrowserTab, TestColor, css, wait }
import ./playing {
  answer_to, cell, cell_names, cell_numbers, color_in, leaky, let_it_rain, open_calm, open_saved,
  set_leaf, set_leaves, set_marks, wait_for_paint,
}

with test_tabs

// The step's title, its cell and its reason.
fn words(tab: BrowserTab) -> List<Text> { tab.texts(css(".step h3, .step small, .step p")) }

fn step_at(tab: BrowserTab, number: Int) -> List<Text> {
  tab.click(cell(number))
  tab.click("Show a step")
  words(tab)
}

// The cells that are outlined in pink, and those in white.
fn outlined(tab: BrowserTab) -> (List<Int>, List<Int>) {
  wait_for_paint()
  numbers = cell_numbers(tab)
  edges = numbers.map(number => color_in(tab, number, -0.45, -0.05))
  (
    numbers.filter(number => edges[number] == TestColor { r: 255, g: 157, b: 226, a: 255 }),
    numbers.filter(number => edges[number] == TestColor { r: 255, g: 255, b: 255, a: 255 }),
  )
}

test "a step explains the chosen cell and moves nothing, and steps lead on to the rain" {
  tab = open_calm("/?plant=2")
  before = cell_names(tab)
  leak = "The pool at Inner ring 1 has to stand at 3. It would leak here over any leaf lower than 3. That leaves 3."
  expect step_at(tab, 7) == ["Not 1", "Rim 1", leak]
  expect outlined(tab) == ([7], [1])
    and tab.texts(css(".step .sr-only")) == ["This rests on Inner ring 1."]
  expect cell_names(tab) == before
    and tab.is_disabled("Undo")
    and tab.stored(:local, "progress") is none
  tab.click("Do it")
  expect tab.name_of(cell(7)) == "Rim 1: height 3"
    and words(tab).is_empty()
    and outlined(tab) == ([], [])
  expect step_at(tab, 9) == ["Not 1", "Rim 3", leak]
  tab.click("Do it")
  tab.press("s")
  expect words(tab)
    == ["It's a 1", "Rim 10", "That's all that the rim has left, so Rim 10 gets a 1."]
  tab.click("Do it")
  expect [9, 16].map(number => tab.name_of(cell(number))) == ["Rim 3: height 3", "Rim 10: height 1"]
  tab.press("s")
  expect words(tab) == ["Every leaf is right", "Now let it rain."] and not tab.is_visible("Do it")
  let_it_rain(tab)
  expect words(tab).is_empty() and tab.is_visible("Every pool is just right")
}

test "Do it is one move, and places its leaf even with Pencil on" {
  tab = open_calm("/?plant=3")
  tab.press("p")
  expect step_at(tab, 1)[..2] == ["Not 1, 3 or 5", "Inner ring 1"]
  tab.click("Do it")
  expect tab.name_of(cell(1)) == "Inner ring 1: height 2, tadpole needs depth 2"
  tab.click("Undo")
  expect tab.is_disabled("Undo") and tab.is_disabled("Start over")
}

test "Do it marks the heights that remain, and a later step goes on from those" {
  tab = open_calm("/?plant=4")
  expect step_at(tab, 4)[..2] == ["Not 1", "Inner ring 4"]
  tab.click("Do it")
  expect tab.name_of(cell(4)) == "Inner ring 4: bare, marked 3 and 5, dry mark"
  set_leaves(tab, [(1, 1), (7, 4), (8, 4), (14, 2)])
  expect step_at(tab, 4)[..2] == ["Not 5", "Inner ring 4"]
  expect outlined(tab) == ([4], [0, 2, 3, 5, 7, 8, 9, 17, 18])
  tab.click("Do it")
  expect tab.name_of(cell(4)) == "Inner ring 4: height 3, dry mark"
  tab.click("Take back")
  expect tab.name_of(cell(4)) == "Inner ring 4: bare, marked 3 and 5, dry mark"
}

test "a wrong leaf comes first, and then wrong marks, and neither gives its height away" {
  tab = open_calm("/?plant=4")
  set_marks(tab, 1, [3, 5])
  set_leaf(tab, 8, 2)
  tab.click("Show a step")
  expect words(tab) == ["A wrong leaf", "Rim 2", "The leaf at Rim 2 doesn't belong there."]
  expect outlined(tab) == ([8], [])
  tab.click("Do it")
  expect tab.name_of(cell(8)) == "Rim 2: bare"
  tab.click("Show a step")
  expect words(tab)
    == ["Wrong marks", "Inner ring 1", "The marks at Inner ring 1 leave out its right height."]
  tab.click("Do it")
  expect tab.name_of(cell(1)) == "Inner ring 1: bare, tadpole needs depth 2"
}

test "a hint and a step replace each other, even the hint that follows a wrong rain" {
  tab = open_calm("/?plant=4")
  set_leaves(tab, leaky)
  tab.press("h")
  tab.press("s")
  expect (tab.count(css(".hint")), tab.count(css(".step"))) == (0, 1)
  tab.press("h")
  expect (tab.count(css(".hint")), tab.count(css(".step"))) == (1, 0)
  tab.press("r")
  tab.press("s")
  wait(3s)
  expect (tab.count(css(".hint")), tab.count(css(".step"))) == (1, 0)
}

type Closing = escape | button | mark | undo_and_redo | other_tab | other_plant

test "any move, or Escape, closes a step for good, and choosing a cell doesn't" {
  set_time_limit(120s)
  tab = open_calm("/?plant=4")
  set_leaf(tab, 14, 2)
  before = step_at(tab, 4)
  tab.click(cell(7))
  expect words(tab) == before and before.size == 3
  match each(Closing.all) {
    :escape => tab.press("escape")
    :button => tab.click("Close the step")
    :mark => set_marks(tab, 7, [2, 2])
    :undo_and_redo => for name in ["Undo", "Redo"] { tab.click(name) }
    :other_tab => set_marks(open_calm("/?plant=4"), 7, [2])
    :other_plant => for name in ["Plants", "1. First cup"] { tab.click(name) }
  }

  wait(1s)
  expect words(tab).is_empty()
}

fn step_to_the_rain(name: Str) {
  tab = open_calm("/?plant={name}")
  for _ in 0..100 {
    tab.press("s")
    title = tab.texts(css(".step h3"))[0]
    if title == "Every leaf is right" { break }
    expect title.starts_with("Not ") or title.starts_with("It's a ")
    tab.click("Do it")
  }

  let_it_rain(tab)
  expect tab.is_visible("Every pool is just right")
}

test "steps alone raise each plant of the trail" {
  set_time_limit(120s)
  step_to_the_rain("{each(1..16)}")
}

test "steps alone raise a wild plant" {
  set_time_limit(120s)
  step_to_the_rain(each("medium-17", "large-214", "large-20270108"))
}
