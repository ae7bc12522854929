// Steps that the page tests share. Most of them play plant 4, whose cells are numbered like this:
//
//          18   7   8            5!  .   .
//        17   6   1   9        6!  .   T2  5!
//      16   5   0   2  10    5!  4!  2!T1 4!  6!
//        15   4   3  11        5!  dry 5!  4!
//          14  13  12            .   6!  5!
import json
import test_tabs { BrowserTab, TestColor, css, open_blank_tab, wait }
import ./rules/attempt { Attempt }
import ./rules/plants { Plant }
import ./rules/progress { Progress, SavedPlant }
import ./rules/rosette { Rosette, ring_of }
import ./rules/steps { next_step }
import ./wording { ring_name }

// With motion reduced, the canvas is painted only when it changes, which keeps a test quick.
pub fn open_calm(address: Str, on_phone: Bool = false) -> BrowserTab {
  tab = open_blank_tab()
  tab.set_reduced_motion(true)
  tab.set_frame_rate(5)
  if on_phone {
    tab.add_touch_screen()
    tab.resize(375, 667)
  } else {
    tab.resize(1200, 800)
  }

  tab.visit(address)
  tab
}

// The windows in which a notice and a hint have to be in view with the plant.
pub const window_sizes: List<(Int, Int)> = [
  (320, 480), (375, 667), (390, 370), (667, 375), (844, 390), (820, 1180), (1280, 500), (1280, 641),
]

// Opens a saved game, which has a height for each cell in the order of their numbers.
pub fn open_saved(
  plant: Plant,
  heights: [Int],
  marks: [List<Int>] = [],
  on_phone: Bool = false,
) -> BrowserTab {
  var progress = Progress {}
  progress.plants[plant.name()] = SavedPlant { heights, marks }
  tab = open_calm("/?plant={plant.name()}", on_phone: on_phone)
  tab.store(:local, "progress", json.encode(progress))
  tab.reload()
  tab
}

// The marks for `open_saved`, where these cells have these heights and the rest have none.
pub fn marks_on(numbers: [Int], heights: List<Int>) -> List<List<Int>> {
  count = (numbers.max() else 0) + 1
  List.filled_by(count, number => if numbers.has(number) { heights } else { [] })
}

// This goes by the address, so it doesn't depend on what the page has drawn.
pub fn rosette_of(tab: BrowserTab) -> Rosette {
  name = tab.address().cut('=').1 else ""
  plant = plants.from_name(name) else panic("the address names a plant")
  if plant is :wild(size, _) { size } else { plant.puzzle().rosette }
}

pub fn cell_numbers(tab: BrowserTab) -> List<Int> {
  List.filled_by(rosette_of(tab).cell_count, number => number)
}

pub fn cell(number: Int) -> Text { css("#cell-{number}") }

// Every cell as a screen reader has it, in the order of their numbers.
pub fn cell_names(tab: BrowserTab) -> List<Text> {
  cell_numbers(tab).map(number => tab.name_of(cell(number)))
}

pub fn stack(ring: Str, height: Int) -> Text { css("[aria-label^='{ring}, height {height}:']") }

// The stack of this height in the cell's own ring.
pub fn stack_for(tab: BrowserTab, number: Int, height: Int) -> Text {
  stack(ring_name(rosette_of(tab), ring_of(number)), height)
}

pub fn set_leaf(tab: BrowserTab, number: Int, height: Int) {
  tab.click(cell(number))
  tab.click(stack_for(tab, number, height))
}

// This turns Pencil on, and then off again.
pub fn set_marks(tab: BrowserTab, number: Int, heights: [Int]) {
  tab.click(cell(number))
  tab.press("p")
  for height in heights { tab.press("{height}") }
  tab.press("p")
}

// Each stack as it's shown, such as "4×2", from the rim inward.
pub fn supply(tab: BrowserTab) -> List<Text> {
  tab.texts(css(".leaf-stack")).map(text => text.replace(" ", ""))
}

pub fn notice(tab: BrowserTab) -> Text { tab.texts(css(".notice")).join("") }

pub const answer: List<(Int, Int)> = [(1, 1), (4, 3), (6, 5), (7, 4), (8, 4), (14, 2)]

// The rim's 2 is beside the pool, which drains down to it.
pub const leaky: List<(Int, Int)> = [(1, 1), (4, 3), (6, 5), (7, 4), (8, 2), (14, 4)]

pub fn set_leaves(tab: BrowserTab, moves: [(Int, Int)]) {
  for (number, height) in moves { set_leaf(tab, number, height) }
}

// Puts a finger on the middle of the target.
pub fn touch(tab: BrowserTab, target: Str, finger: Int = 1) {
  box = tab.bounding_box(target)
  tab.finger_down(target, box.width / 2.0, box.height / 2.0, finger: finger)
}

// Slides a finger to this many pixels from the middle of the target.
pub fn slide(tab: BrowserTab, target: Str, right: F64, down: F64, finger: Int = 1) {
  box = tab.bounding_box(target)
  tab.finger_move(target, box.width / 2.0 + right, box.height / 2.0 + down, finger: finger)
}

pub fn let_it_rain(tab: BrowserTab) {
  tab.click("Let it rain")
  wait(3s)
}

pub fn wait_for_paint() { wait(250ms) }

// The canvas's color near a cell's middle. The offsets are shares of the cell's width and height.
pub fn color_in(tab: BrowserTab, number: Int, across: F64, down: F64) -> TestColor {
  (box, canvas) = (tab.bounding_box(cell(number)), tab.bounding_box(css("#scene")))
  x = box.x - canvas.x + box.width * (0.5 + across)
  y = box.y - canvas.y + box.height * (0.5 + down)
  tab.color_at(css("#scene"), x, y)
}

pub fn cells_painted_wet(tab: BrowserTab) -> List<Int> {
  wait_for_paint()
  cell_numbers(tab).filter(number => {
    color = color_in(tab, number, -0.3, 0.05)
    color.b > 150 and color.b > color.r + 80
  })
}

// Takes steps until the next is a chain of this many links, and opens the plant as it is then.
pub fn open_before_chain(plant: Plant, links: Int) -> BrowserTab {
  var attempt = Attempt(plant.puzzle())
  loop {
    step = next_step(attempt, none)
    if step is :deduced(deduction) and deduction.links.size == links { break }
    expect step is not :rain
    step.make(edit attempt)
  }

  heights = attempt.leaves.map(leaf => Int(leaf else 0))
  open_saved(plant, heights, marks: attempt.marks.map(marks => marks.map(height => Int(height))))
}

pub fn answer_to(plant: Plant) -> List<Int> { plant.puzzle().answer.map(height => Int(height)) }
