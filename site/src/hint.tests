import test_tabs { BrowserTab, css }
import ./playing {
  answer, cell, color_in, leaky, let_it_rain, open_calm, set_leaf, set_leaves, wait_for_paint,
}

with test_tabs

fn heading(tab: BrowserTab) -> List<Text> { tab.texts(css(".hint h3, .hint small")) }

fn explanation(tab: BrowserTab) -> Text { tab.texts(css(".hint p")).join("") }

fn route(tab: BrowserTab) -> Text { tab.name_of(css(".hint > svg")) }

// Whether a leak's orange arrow leaves the plant by the top right cell. This looks at a few points
// across it, since it has a dark edge and white dots.
fn has_leak_arrow(tab: BrowserTab) -> Bool {
  wait_for_paint()
  [0.24, 0.27, 0.3]
    .map(across => color_in(tab, 8, across, -0.38))
    .any(color => color.r == 255 and color.b < 120)
}

test "a hint traces a leak, and follows the leaves as it's mended" {
  tab = open_calm("/?plant=4")
  set_leaves(tab, [(1, 1), (8, 2)])
  tab.click("Hint")
  expect heading(tab) == ["A leak", "Inner ring 1"]
  expect explanation(tab) == "This tadpole needs the water to stand at 3, but it escapes at 2."
  expect route(tab) == "The route: Inner ring 1, Rim 2, and out"
  expect has_leak_arrow(tab)

  set_leaf(tab, 8, 4)
  expect heading(tab) == ["Too deep so far", "Inner ring 1"]
  expect not has_leak_arrow(tab)

  set_leaves(tab, [(4, 3), (14, 2)])
  tab.click(cell(1))
  expect heading(tab) == ["Right so far", "Inner ring 1"]
  expect route(tab) == "The route: Inner ring 1, Heart, Inner ring 4, Rim 8, and out"
  expect tab.texts(css(".column")) == ["1", "2", "3", "2"]
  expect tab.texts(css(".needed-label")) == ["needs 3"]

  // The water stands at 3 over the first two leaves, and a step of height is 15 high.
  expect [1, 2, 3, 4].map(at => tab.attribute(css(".column:nth-of-type({at}) .pool"), "height"))
    == ["30", "15", "0", "0"]
}

test "hints go through the clues in turn, and say when there's nothing to trace" {
  tab = open_calm("/?plant=4")
  tab.click("Hint")
  expect heading(tab) == ["Too deep so far", "Heart"]
  expect explanation(tab)
    == "This tadpole needs the water to stand at 3, but its lowest escape so far is at 4."
  tab.click("Next hint")
  expect heading(tab) == ["Nothing to trace yet", "Inner ring 1"]
  tab.click("Next hint")
  tab.click("Next hint")
  expect heading(tab)[1] == "Heart"
  tab.click("Close the hint")
  expect heading(tab).is_empty()
}

test "a hint doesn't invent a way out across bare cells" {
  tab = open_calm("/?plant=9")
  set_leaf(tab, 1, 2)
  tab.click("Hint")
  expect heading(tab) == ["No way out yet", "Inner ring 1"] and tab.count(css(".column")) == 0
}

fn trace_with_leaf(address: Str, number: Int, height: Int) -> BrowserTab {
  tab = open_calm(address)
  set_leaf(tab, number, height)
  tab.click(cell(number))
  tab.click("Hint")
  tab
}

test "a hint blames a tadpole's own leaf if no wall could hold its water, and still draws the route" {
  tab = trace_with_leaf("/?plant=4", 1, 5)
  too_tall =
    "This tadpole needs water 2 deep, and water can't stand above 6, so its leaf can be 4 at most."
  expect heading(tab) == ["Too tall a leaf", "Inner ring 1"] and explanation(tab) == too_tall
  expect route(tab).starts_with("The route: Inner ring 1, ") and route(tab).ends_with(", and out")
  set_leaf(tab, 1, 3)
  expect heading(tab) == ["A leak", "Inner ring 1"]
  expect explanation(tab) == "This tadpole needs the water to stand at 5, but it escapes at 4."

  set_leaves(tab, [(1, 5), (4, 3), (6, 1), (7, 4), (8, 4), (14, 2)])
  let_it_rain(tab)
  tab.click(cell(1))
  expect heading(tab) == ["Too tall a leaf", "Inner ring 1"] and explanation(tab) == too_tall
}

test "a leaf is too tall even before it has a way out" {
  tab = trace_with_leaf("/?plant=13", 5, 4)
  expect heading(tab) == ["Too tall a leaf", "Inner ring 5"] and tab.count(css(".column")) == 0
  expect explanation(tab)
    == "This tadpole needs water 3 deep, and water can't stand above 6, so its leaf can be 3 at most."
  set_leaf(tab, 5, 3)
  expect heading(tab) == ["No way out yet", "Inner ring 5"]
}

test "a leaf that needs water at just 6 isn't too tall" {
  tab = trace_with_leaf("/?plant=8", 3, 5)
  expect heading(tab) == ["A leak", "Inner ring 3"]
  expect explanation(tab) == "This tadpole needs the water to stand at 6, but it escapes at 5."
}

test "a hint starts at the selected clue, and says whether a dry mark drains" {
  tab = open_calm("/?plant=4")
  set_leaves(tab, [(4, 3), (14, 4)])
  tab.click(cell(4))
  tab.click("Hint")
  expect explanation(tab)
    == "To stay dry, this leaf needs a way out at 3, but its lowest escape so far is at 4."
  set_leaf(tab, 14, 2)
  expect heading(tab) == ["It drains", "Inner ring 4"]
}

test "rain that misses a clue shows the leak, and rain that meets them all shows none" {
  tab = open_calm("/?plant=4")
  set_leaves(tab, leaky)
  let_it_rain(tab)
  expect heading(tab) == ["A leak", "Inner ring 1"]
  tab.click(cell(0))
  expect route(tab) == "The route: Heart, Inner ring 1, Rim 2, and out"

  tab.click(cell(8))
  tab.click("Take back")
  set_leaves(tab, [(14, 2), (8, 4)])
  let_it_rain(tab)
  expect heading(tab).is_empty()
}

test "once every cell has a leaf, a hint's verdict is final" {
  tab = open_calm("/?plant=4")
  set_leaves(tab, answer)
  tab.click(cell(1))
  tab.click("Hint")
  expect heading(tab) == ["Just right", "Inner ring 1"]
  expect explanation(tab)
    == "This tadpole needs the water to stand at 3, and its lowest escape is at 3."

  // These put the rim's only 2 behind a 5, so there's no way out below 4.
  tab.drag(cell(14), cell(8))
  tab.drag(cell(1), cell(6))
  tab.click(cell(0))
  expect heading(tab) == ["Too deep", "Heart"]
  tab.click(cell(4))
  expect heading(tab) == ["Under water", "Inner ring 4"]
}
