// Steps that the page tests share. Most of them play plant 4, whose cells are numbered like this:
//
//          18   7   8            5!  .   .
//        17   6   1   9        6!  .   T2  5!
//      16   5   0   2  10    5!  4!  2!T1 4!  6!
//        15   4   3  11        5!  dry 5!  4!
//          14  13  12            .   6!  5!
import test_tabs { BrowserTab, css, open_blank_tab }

// With motion reduced, the canvas is painted only when it changes, which keeps a test quick.
pub fn open_calm(address: Str) -> BrowserTab {
  tab = open_blank_tab()
  tab.set_reduced_motion(true)
  tab.resize(1200, 800)
  tab.visit(address)
  tab
}

pub fn cell(number: Int) -> Text { css("#cell-{number}") }

pub fn stack(ring: Str, height: Int) -> Text { css("[aria-label^='{ring}, height {height}:']") }

pub fn place(tab: BrowserTab, number: Int, height: Int) {
  tab.click(cell(number))
  tab.click(stack(if number < 7 { "Inner ring" } else { "Rim" }, height))
}

// Each stack as it's shown, such as "4×2", from the rim inward.
pub fn supply(tab: BrowserTab) -> List<Text> {
  tab.texts(css(".leaf-stack")).map(text => text.replace(" ", ""))
}

pub fn notice(tab: BrowserTab) -> Text { tab.texts(css(".notice")).join("") }
