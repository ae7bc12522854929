// Reads the labels on the canvas from its pixels, as a sighted player does.
import math { tau }
import test_tabs { BrowserTab, TestColor, css }
import ./picture/layout {
  board_size, clue_lift, label_scale, mark_pitch, mark_size, marks_y, verdict_at,
}
import ./playing { cell, wait_for_paint }
import ./rules/rosette { Rosette }

// The digits from 0 to 7, in a bold face with no serifs. A dash may be ink or paper, since fonts
// differ.
const specimens = """
  ..-###-..  .---##...  .-####-..  .-####--.  ....-##..  .######-.  ..-####-.  .#######.
  .-#####-.  .--###...  .#----#-.  .----##-.  ...-###..  .##-----.  .-##----.  .-----##.
  .##-.-##.  .---##...  .--..-#-.  .--..-#-.  ..-#-##..  .##---...  .##-.....  ....-##-.
  .##...##.  ...-##...  .....-##.  ..--###-.  .-##.##..  .######-.  .##-##--.  ....###..
  .##...##.  ...-##...  ....-##-.  ..--###-.  .##..##..  .----###.  -##---##-  ...-##-..
  .##...##.  ...-##...  ..--##-..  .....-##.  -#---##--  .....-##.  .##-..##-  ...###...
  .##-.-##.  ...-##...  .-##--...  .--..-##.  -#######-  .--..-##.  .##-..##-  ..-##-...
  .-#####-.  .---##--.  .##-----.  .#---###.  .----##-.  .#---###.  .-##--##.  ..###....
  ..-###-..  .--###--.  .#######.  .-####-..  .....##..  .-####-..  ..-###-..  ..##-....
  """

// The word on a dry mark, in the same way.
const dry_specimen = """
  ....-#-.............
  ....-#-.............
  -###-#-.-#-##-#-..-#
  ##..-#-.-##...##.-#-
  ##..-#-.-#-...-#--#.
  ##..-#-.-#-....#-#-.
  -###-#-.-#-....-##..
  ...............-#-..
  ..............##-...
  """

const grid = 9
const most_mistakes = 5

const cream = TestColor { r: 255, g: 248, b: 225, a: 255 }
const dark_seed = TestColor { r: 34, g: 54, b: 44, a: 255 }
const tadpole_tag = TestColor { r: 201, g: 243, b: 255, a: 255 }
const dry_tag = TestColor { r: 246, g: 223, b: 168, a: 255 }
const tick_green = TestColor { r: 23, g: 128, b: 61, a: 255 }
const cross_red = TestColor { r: 217, g: 45, b: 32, a: 255 }
const slip = TestColor { r: 6, g: 20, b: 15, a: 255 }
const white = TestColor { r: 255, g: 255, b: 255, a: 255 }

// Looks at the canvas in a label's own units, from the middle of a cell's button.
data Lens { tab: BrowserTab, x: F64, y: F64, scale: F64 }

fn Lens.color(self, x: F64, y: F64) -> TestColor {
  @tab.color_at(css("#scene"), @x + x * @scale, @y + y * @scale)
}

fn Lens.circle(self, x: F64, y: F64, radius: F64) -> List<TestColor> {
  List.filled_by(8, at => {
    angle = F64(at) * tau / 8.0
    @color(x + angle.cos() * radius, y + angle.sin() * radius)
  })
}

// A word for each cell, in reading order. It's the height or a dot, then ! if the leaf is rooted,
// and then a slash and the clue if there is one. Anything that can't be read is a question mark.
pub fn labels(tab: BrowserTab, rosette: Rosette) -> List<Text> {
  lenses(tab, rosette).map(lens => lens.label())
}

// The verdict on each cell, in reading order: "tick", "cross", or nothing. It's a question mark if
// it's partly hidden, or if its shape and its color disagree.
pub fn verdicts(tab: BrowserTab, rosette: Rosette) -> List<Text> {
  lenses(tab, rosette).map(lens => lens.verdict())
}

// Whether the disk that each height is written on shows all the way round, in reading order.
pub fn are_heights_whole(tab: BrowserTab, rosette: Rosette) -> List<Bool> {
  lenses(tab, rosette).map(lens => {
    edge = if lens.tag() is none {
      lens.circle(0.0, -4.0, 29.0)
    } else {
      lens.circle(0.0, 20.0, 21.5)
    }

    edge.all(color => color == cream) or edge.all(color => color == dark_seed)
  })
}

// A cell's pencil marks, and then a slash and its clue if it has one. It's empty unless
// they can all be read, and their slip shows whole.
pub fn pencilings(
  tab: BrowserTab,
  rosette: Rosette,
  numbers: [Int],
  size: (Int, Int) = (1200, 800),
) -> List<Text> {
  all = lenses(tab, rosette, size: size)
  numbers.map(number => all[rosette.reading_order().find(number) else panic("it's a cell")].marks())
}

fn Lens.marks(self) -> Text {
  for count in reverse 1..=6 {
    end = mark_pitch(count) * F64(count) / 2.0 - 2.0
    if not [-end, end].all(x => [-15.0, 15.0].all(y => @color(x, marks_y + y) == slip)) { continue }
    middles = List.filled_by(count, at => mark_pitch(count) * (F64(at) - F64(count - 1) / 2.0))
    digits = middles.map(x => @digit(x, marks_y, mark_size(count), slip)).join("")
    if not digits.has('?') {
      return digits + Lens { ..self, y: @y - clue_lift * @scale }.clue()
    }
  }

  ""
}

fn lenses(tab: BrowserTab, rosette: Rosette, size: (Int, Int) = (1200, 800)) -> List<Lens> {
  tab.resize(size.0, size.1, pixel_ratio: 2.0)  // Sharper pixels make for a surer reading.
  wait_for_paint()
  canvas = tab.bounding_box(css("#scene"))
  scale = tab.bounding_box(css("#board")).width / board_size * label_scale(rosette)
  rosette.reading_order().map(number => {
    box = tab.bounding_box(cell(number))
    (x, y) = (box.x - canvas.x + box.width / 2.0, box.y - canvas.y + box.height / 2.0)
    Lens { tab, x, y, scale }
  })
}

fn Lens.verdict(self) -> Text {
  (x, y) = (verdict_at.x, verdict_at.y)
  edge = @circle(x, y, 15.5)
  if not edge.has(tick_green) and not edge.has(cross_red) { return "" }
  strokes = [(-5.0, -5.0), (6.0, 6.0), (-5.0, 5.0), (6.0, -4.5)].map(
    ((across, down)) => @color(x + across, y + down) == white
  )
  if edge.all(color => color == tick_green) and strokes == [false, false, true, true] {
    return "tick"
  }

  if edge.all(color => color == cross_red) and strokes.all(it => it) { "cross" } else { "?" }
}

fn Lens.tag(self) -> TestColor? {
  color = @color(6.0, -49.5)
  if color == dry_tag or color == tadpole_tag { color } else { none }
}

fn Lens.label(self) -> Text {
  if @tag() is none { @height(-4.0, 48.0) } else { @height(20.0, 36.0) + @clue() }
}

fn Lens.clue(self) -> Text {
  tag = @tag() else return ""
  "/{if tag == dry_tag { @dry_word() } else { @digit(28.0, -31.0, 40.0, tag) }}"
}

fn Lens.height(self, y: F64, size: F64) -> Text {
  seed = @color(0.0, y - size * 0.53)
  if seed != cream and seed != dark_seed { return "." }
  "{@digit(0.0, y, size, seed)}{if seed == dark_seed { "!" } else { "" }}"
}

// Ink is whatever stands out well from the paper, so a digit that's faint can't be read. A mark
// is small and bright, so it has to stand out more, or its soft edges would fatten it.
fn Lens.has_ink(self, x: F64, y: F64, paper: TestColor) -> Bool {
  (@color(x, y).g - paper.g).abs() > if paper == slip { 150 } else { 90 }
}

// Where the ink starts, coming from `reach` away toward the middle.
fn Lens.edge(self, x: F64, y: F64, reach: F64, paper: TestColor) -> F64? {
  for step in 0..10 {
    at = y + reach * (1.0 - 0.04 * F64(step))
    if [-0.2, 0.0, 0.2].any(side => @has_ink(x + side * reach, at, paper)) { return at }
  }

  none
}

// Lays a grid over the ink from its top to its bottom, and finds the specimen that's most like it.
fn Lens.digit(self, x: F64, y: F64, size: F64, paper: TestColor) -> Text {
  top = @edge(x, y, -0.44 * size, paper) else return "?"
  bottom = @edge(x, y, 0.44 * size, paper) else return "?"
  step = (bottom - top) / F64(grid)
  is_ink = List.filled_by(grid * grid, at => {
    @has_ink(x + F64(at % grid - grid / 2) * step * 0.9, top + (F64(at / grid) + 0.5) * step, paper)
  })

  ranked = List.filled_by(8, guess => (mistakes(is_ink, guess), guess)).sorted()
  (fewest, digit) = ranked[0]
  if fewest <= most_mistakes and fewest < ranked[1].0 { "{digit}" } else { "?" }
}

fn mistakes(is_ink: [Bool], digit: Int) -> Int {
  marks = specimens.lines().map(line => Text(line.words().list()[digit])).join("")
  var count = 0
  for at, has_ink in is_ink {
    if is_mistake(marks[at], has_ink) { count += 1 }
  }

  count
}

// Stretches the specimen from the left of the d's bowl to the right of the y's arm.
fn Lens.dry_word(self) -> Text {
  inward = List.filled_by(20, step => 38.0 - F64(step))
  left = inward.first_where(x => @has_ink(-x, -31.0, dry_tag)) else return "?"
  right = inward.first_where(x => @has_ink(x, -38.5, dry_tag)) else return "?"
  var count = 0
  for row, marks in dry_specimen.lines() {
    for column, mark in marks.bytes {
      x = (left + right) * (F64(column) + 0.5) / F64(marks.size) - left
      if is_mistake(mark, @has_ink(x, -45.0 + 3.6 * F64(row), dry_tag)) { count += 1 }
    }
  }

  if count <= most_mistakes { "dry" } else { "?" }
}

fn is_mistake(mark: u8, has_ink: Bool) -> Bool {
  mark == if has_ink { '.' } else { '#' }
}
