// Steps that the page's tests share.
import json
import test_tabs { BrowserTab, css, open_tab, role }
import ./model/conditions { Conditions }
import ./model/study { Study }
import ./model/tower { Bell, Tower, pictured }

pub fn open_study(study: Study) -> BrowserTab {
  tab = open_tab("/")
  tab.store(:local, "study", json.encode(study))
  tab
}

// Opens the page on a tower that's given as a picture, with the top course first.
pub fn open_tower(lines: [Str], conditions: Conditions = Conditions {}) -> BrowserTab {
  open_study(Study.of(pictured(lines), conditions))
}

// A pier of sound stone, 1 m wide and 10 m high, which weighs 24 t.
pub const pier = List<Str>.filled(20, "##")

// Points at the middle of a cell, in a tower that leans by so many millimetres in each metre.
pub fn point_at_cell(tab: BrowserTab, level: Int, column: Int, lean: Int = 0) {
  height = F64(level * 10 + 5)
  across = F64(column * 10 + 5) + height * F64(lean) / 1000.0
  tab.point_at(css("#drawing"), across, -height)
}

pub fn press_cell(tab: BrowserTab, level: Int, column: Int, lean: Int = 0) {
  point_at_cell(tab, level, column, lean)
  tab.pointer_down()
  tab.pointer_up()
}

// The bell is walled up in the top course of a tower that's 10 m high.
pub fn with_a_bell(lines: [Str], bell: Bell, column: Int = 1) -> Tower {
  var tower = pictured(lines)
  tower.courses[19][column].bell = bell
  tower
}

// A pier of sound stone, 1.5 m wide and 10 m high, which weighs 36 t.
pub const bell_pier = List<Str>.filled(20, "###")

pub fn open_bell_pier(bell: Bell, conditions: Conditions = Conditions {}) -> BrowserTab {
  open_study(Study.of(with_a_bell(bell_pier, bell), conditions))
}

pub fn enter(tab: BrowserTab, field: Str, text: Str) {
  tab.type(field, text)
  tab.press("enter")
}

pub fn start_from(tab: BrowserTab, example: Str) {
  tab.click("Start from")
  tab.click(example)
}

// Chooses a file with the Open button. The page may then ask whether to replace the study.
pub fn open_file(tab: BrowserTab, contents: [u8], name: Str = "study.json") {
  tab.add_file(name, "application/json", contents)
  tab.type(css("input[type=file]"), name)
}

pub fn set_all_bells(tab: BrowserTab, way: Str) { tab.click(role(:button, way)) }

// Opens the page on a tower, with the keys' focus on the drawing.
pub fn at_the_drawing(lines: [Str]) -> BrowserTab {
  tab = open_tower(lines)
  tab.focus(css("#drawing"))
  tab
}

pub fn press_all(tab: BrowserTab, keys: Str) {
  for key in keys.words() { tab.press(key) }
}

pub fn design_names(tab: BrowserTab) -> List<Text> { tab.texts(role(:tab)) }

pub fn verdict(tab: BrowserTab) -> Text { tab.texts(css(".verdict h2")).join("") }

// The weights of the masonry and the bells, and the load at the base.
pub fn weights(tab: BrowserTab) -> List<Text> { tab.texts(css(".sum dd")) }

// A card's headline, its load, core and strength, its two ranges, and then a repair's work. The
// first card is the tower as found.
pub fn card(tab: BrowserTab, number: Int) -> List<Text> {
  tab.texts(css(".design:nth-child({number}) :is(.outcome, dd)"))
}
