// Steps that the page's tests share.
import test_tabs { BrowserTab, css }

// Points at the middle of a cell, in a tower that leans by so many millimetres in each metre.
pub fn point_at_cell(tab: BrowserTab, level: Int, column: Int, lean: Int = 0) {
  height = F64(level * 10 + 5)
  across = F64(column * 10 + 5) + height * F64(lean) / 1000.0
  tab.point_at(css("#drawing"), across, -height)
}

pub fn press_cell(tab: BrowserTab, level: Int, column: Int, lean: Int = 0) {
  point_at_cell(tab, level, column, lean)
  tab.pointer_down()
  tab.pointer_up()
}

pub fn verdict(tab: BrowserTab) -> Text { tab.texts(css(".verdict h2")).join("") }

// The weights of the masonry and the bells, and the load at the base.
pub fn weights(tab: BrowserTab) -> List<Text> { tab.texts(css(".sum dd")) }
