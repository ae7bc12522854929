// Reads hints' arrows and the pools' streams from the canvas's pixels. It looks between every two
// cells that touch, and beyond every cell of the rim, so a line that's astray or missing shows.
// A large plant's cells are numbered like this:
//
//             36  19  20  21
//           35  18   7   8  22
//         34  17   6   1   9  23
//       33  16   5   0   2  10  24
//         32  15   4   3  11  25
//           31  14  13  12  26
//             30  29  28  27
import test_tabs { BrowserTab, TestColor, css }
import ./picture/layout { Point }
import ./playing {
  answer_to, cell, leaky, let_it_rain, open_calm, open_saved, set_leaves, wait_for_paint,
}
import ./rules/findings { findings }
import ./rules/plants { Plant }
import ./rules/progress { Progress, SavedPlant }
import ./rules/rosette { Cell, Rosette }

with test_tabs

const large = Rosette.large
const leak_orange = TestColor { r: 255, g: 122, b: 69, a: 255 }
const hint_blue = TestColor { r: 127, g: 227, b: 255, a: 255 }

// A route's last step leads here.
const outside = 99

// Half of a step of a route: the part that's in the cell `within`, on the side of `toward`.
data Stroke { within: Int, toward: Int }

// The middle of each cell's button, in the canvas's pixels.
fn middles(tab: BrowserTab, rosette: Rosette = large) -> List<Point> {
  canvas = tab.bounding_box(css("#scene"))
  rosette.cells().map(number => {
    box = tab.bounding_box(cell(number))
    Point { x: box.x - canvas.x + box.width / 2.0, y: box.y - canvas.y + box.height / 2.0 }
  })
}

// Looks at shares of the way from one point to another, and at shares of that length to each side.
fn colors_between(
  tab: BrowserTab,
  from: Point,
  to: Point,
  shares: [F64],
  sides: [F64],
) -> List<TestColor> {
  (across, down) = (to.x - from.x, to.y - from.y)
  shares.flat_map(share => {
    at = from.toward(to, share)
    sides.map(side => tab.color_at(css("#scene"), at.x - side * down, at.y + side * across))
  })
}

// White dots run down the middle of an arrow, and a stream cuts its corners.
const beside_the_dots = [-0.04, 0.04]
const across_a_stream = [-0.08, -0.04, 0.0, 0.04, 0.08]

// A point straight out from the heart, about as far beyond a cell as its neighbors are.
fn beyond(heart: Point, rim: Point) -> Point { heart.toward(rim, 1.35) }

// The steps that an arrow of this color takes, each with its lower number first. Labels lie over
// the arrow, so this looks in several places along each step.
fn arrow_steps(tab: BrowserTab, color: TestColor) -> List<(Int, Int)> {
  wait_for_paint()
  points = middles(tab)
  var steps = List<(Int, Int)>()
  for from in large.cells() {
    for to in large.neighbors(from).filter(other => other > from) {
      seen =
        colors_between(tab, points[from], points[to], [0.3, 0.4, 0.5, 0.6, 0.7], beside_the_dots)
      if seen.has(color) { steps.push((from, to)) }
    }

    if not large.is_on_rim(from) { continue }
    seen =
      colors_between(tab, points[from], beyond(points[0], points[from]), [0.6], beside_the_dots)
    if seen.has(color) { steps.push((from, outside)) }
  }

  steps
}

fn steps_of(route: [Cell]) -> List<(Int, Int)> {
  stops = route.map(number => Int(number)) + [outside]
  List
    .filled_by(route.size, at => (min(stops[at], stops[at + 1]), max(stops[at], stops[at + 1])))
    .sorted()
}

// Nothing on the leak's way is over 3, and every shorter way is.
const winding: List<Int> = [
  3, 2, 5, 5, 6, 2, 5, 2, 1, 2, 2, 6, 6, 3, 1, 3, 1, 1, 2, 5, 6, 4, 4, 6, 2, 5, 2, 5, 6, 6, 5, 6, 6,
  4, 6, 6, 5,
]

test "a leak's arrow follows every bend of a long route, and goes nowhere else" {
  set_time_limit(120s)
  tab = open_saved(:on_trail(12), winding)
  expect arrow_steps(tab, leak_orange).is_empty()
  tab.click(cell(13))
  tab.click("Hint")
  expect tab.texts(css(".hint h3")) == ["A leak"]
  route: List<Cell> = [13, 14, 15, 5, 17, 18, 7, 1, 9, 10, 24]
  expect arrow_steps(tab, leak_orange) == steps_of(route)
  expect tab.texts(css(".column")) == route.map(number => "{winding[number]}")

  // The rain lifts the arrow onto the pools that it crosses.
  let_it_rain(tab)
  tab.click(cell(13))
  expect arrow_steps(tab, leak_orange) == steps_of(route)
}

test "each clue's arrow takes the route that's proved real, and is orange only for a leak" {
  set_time_limit(120s)
  plant = Plant.on_trail(12)
  heights = each(winding, answer_to(plant))
  var progress = Progress {}
  progress.plants[plant.name()] = SavedPlant { heights }
  attempt = progress.resume(plant, plant.puzzle())
  tab = open_saved(plant, heights)
  tab.click("Hint")
  for finding in findings(attempt).filter_map(found => found) {
    tab.click(cell(finding.cell))
    color = if finding.outcome() == :leaks { leak_orange } else { hint_blue }
    expect arrow_steps(tab, color) == steps_of(finding.escape.route)
  }
}

// How far a leak's arrow reaches to either side of its line, at even steps from the rim outward.
fn spreads_beyond(tab: BrowserTab, heart: Point, rim: Point) -> List<F64> {
  sides = List.filled_by(25, at => 0.01 * F64(at - 12))
  List.filled_by(24, at => 1.2 + 0.015 * F64(at)).filter_map(share => {
    painted =
      sides.filter(side => colors_between(tab, heart, rim, [share], [side]).has(leak_orange))
    painted.map(side => side.abs()).max()
  })
}

test "an arrow's head is past the rim, and narrows to a point away from the plant" {
  set_time_limit(120s)
  tab = open_calm("/?plant=4")
  set_leaves(tab, leaky)
  tab.click(cell(1))
  tab.click("Hint")
  wait_for_paint()
  points = middles(tab, rosette: :medium)
  spreads = spreads_beyond(tab, points[0], points[8])
  barbs = spreads.max() else panic("no arrow leaves by Rim 2")
  (shaft, tip) = (spreads[0], spreads[spreads.size - 1])
  expect barbs > 2.0 * shaft
  expect tip <= shaft
}

// A stream's green is at least 179, over the darkest leaf. That of water 2 deep is about 155,
// and a ripple lightens its red too.
fn is_stream(color: TestColor) -> Bool {
  color.g > 168 and color.g - color.r >= 100 and color.b > 195 and color.a > 200
}

// A stream has the color of the shallowest water, so it can't be seen in a cell that's 1 deep.
fn is_shallow(tab: BrowserTab, number: Int) -> Bool {
  tab.name_of(cell(number)).ends_with("water 1 deep")
}

fn stream_strokes(tab: BrowserTab) -> List<Stroke> {
  wait_for_paint()
  points = middles(tab)
  var strokes = List<Stroke>()
  for within in large.cells() {
    if is_shallow(tab, within) { continue }
    for toward in large.neighbors(within) {
      // This stops short of the edge of a pool, where a stream starts.
      seen = colors_between(tab, points[within], points[toward], [0.3], across_a_stream)
      if seen.any(is_stream) { strokes.push(Stroke { within, toward }) }
    }

    if not large.is_on_rim(within) { continue }
    seen = colors_between(
      tab,
      points[within],
      beyond(points[0], points[within]),
      [0.45],
      across_a_stream,
    )
    if seen.any(is_stream) { strokes.push(Stroke { within, toward: outside }) }
  }

  strokes
}

// A stream starts at the edge of its first cell.
fn strokes_of(tab: BrowserTab, routes: [List<Int>]) -> List<Stroke> {
  var strokes = Set<Stroke>()
  for route in routes {
    for at in 1..route.size {
      if is_shallow(tab, route[at]) { continue }
      strokes.add(Stroke { within: route[at], toward: route[at - 1] })
      strokes.add(Stroke { within: route[at], toward: route.get(at + 1) else outside })
    }
  }

  strokes.keys().sorted_by(stroke => (stroke.within, stroke.toward))
}

test "streams run from full pools to the rim, across leaves and lower pools, and nowhere else" {
  set_time_limit(120s)
  case: (Int, List<List<Int>>) = each(
    (10, [[15, 4, 0, 1, 8, 20], [18, 19]]),
    (14, [[2, 0, 5, 17, 34], [6, 7, 19], [8, 7, 19], [14, 29]]),
    (15, [[1, 0, 3, 11, 25], [12, 26], [17, 16, 32]]),
  )
  plant = Plant.on_trail(case.0)
  tab = open_saved(plant, answer_to(plant))
  expect stream_strokes(tab).is_empty()
  let_it_rain(tab)
  expect stream_strokes(tab) == strokes_of(tab, case.1)
}
