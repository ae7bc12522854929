// What can be seen in a window of some size.
import test_tabs { BoundingBox, BrowserTab, css }

// A tab, and the part of its page that shows without any more scrolling.
pub data Screen { tab: BrowserTab, window: BoundingBox }

pub fn Screen.new(tab: BrowserTab, size: (Int, Int)) -> Screen {
  tab.resize(size.0, size.1)
  Screen { tab, window: BoundingBox { x: 0.0, y: 0.0, width: F64(size.0), height: F64(size.1) } }
}

pub fn is_within(inner: BoundingBox, outer: BoundingBox) -> Bool {
  outer.x <= inner.x
    and inner.x + inner.width <= outer.x + outer.width
    and outer.y <= inner.y
    and inner.y + inner.height <= outer.y + outer.height
}

// Beside the plant the panel scrolls by itself, and hides what's outside its own box.
pub fn Screen.shows_in_panel(self, box: BoundingBox) -> Bool {
  is_within(box, @window) and is_within(box, @tab.bounding_box(css(".panel")))
}

pub fn Screen.cell_count(self) -> Int {
  @tab.bounding_boxes(css("#board button")).count(box => is_within(box, @window))
}

pub fn Screen.scroll_to_the_end(self) { @tab.scroll_by(css(".legend"), 0.0, 2000.0) }
