// What can be seen in a window of some size.
import test_tabs { BoundingBox, BrowserTab, css }
import ./playing { rosette_of }

// A tab, and the part of its page that shows without any more scrolling.
pub data Screen { tab: BrowserTab, window: BoundingBox }

pub fn Screen.new(tab: BrowserTab, size: (Int, Int)) -> Screen {
  tab.resize(size.0, size.1)
  Screen { tab, window: BoundingBox { x: 0.0, y: 0.0, width: F64(size.0), height: F64(size.1) } }
}

fn is_within(inner: BoundingBox, outer: BoundingBox) -> Bool {
  outer.x <= inner.x
    and inner.x + inner.width <= outer.x + outer.width
    and outer.y <= inner.y
    and inner.y + inner.height <= outer.y + outer.height
}

// Whether all that the target matches is wholly in the window. A test fails if nothing matches.
pub fn Screen.shows(self, target: Str) -> Bool {
  @tab.bounding_boxes(target).all(box => is_within(box, @window))
}

// Beside the plant the panel scrolls by itself, and hides what's outside its own box.
pub fn Screen.shows_in_panel(self, target: Str) -> Bool {
  panel = @tab.bounding_box(css(".panel"))
  @tab.bounding_boxes(target).all(box => is_within(box, @window) and is_within(box, panel))
}

// The target is a part of the panel.
pub fn Screen.expect_with_every_cell(self, target: Str) {
  cells = css("#board button")
  expect @shows_in_panel(target)
  expect @shows(cells) and @tab.bounding_boxes(cells).size == rosette_of(@tab).cell_count
}

fn Screen.overlaps(self, target: Str, others: Str) -> Bool {
  boxes = @tab.bounding_boxes(others)
  @tab.bounding_boxes(target).any(box => boxes.any(other => other.overlaps(box)))
}

// The words are in view with every cell, and clear of every cell, control and notice.
pub fn Screen.expect_readable(self, words: Str) {
  @expect_with_every_cell(words)
  expect not @overlaps(words, css("button, .notice:not(:empty)"))
}

// The notice is in view, and covers no cell or control.
pub fn Screen.expect_readable_notice(self) {
  expect @shows(css(".notice")) and not @overlaps(css(".notice"), css("button"))
}

pub fn Screen.scroll_to_the_end(self) { @tab.scroll_by(css(".legend"), 0.0, 2000.0) }
