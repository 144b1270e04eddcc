import json
import random
import test_tabs { BrowserTab, css, open_tab, role }
import ./app
import ./drawing/geometry { cover, outline }
import ./examples/examples { Example }
import ./model/study { Study }
import ./model/tower { Spot }
import ./state/commands { commands }
import ./steps {
  at_the_drawing, open_file, open_study, open_tower, pier, point_at_cell, press_all, verdict,
  weights,
}

with test_tabs

test "a tower is painted, opened and hung with a bell by the keys alone" {
  tab = at_the_drawing([])
  press_all(tab, "1 k space up up right right space")
  expect weights(tab)[2] == "5.40 t"
  press_all(tab, "4 p left down space down space 5 space")
  expect weights(tab) == ["4.20 t", "0.50 t", "4.70 t"]
  expect tab.texts(css(".frame .sr-only")) == ["Opening, column 16, 0.0 m up"]
  press_all(tab, "ctrl+z ctrl+z ctrl+shift+z")
  expect weights(tab)[2] == "4.20 t"
}

test "a stroke that's left open stays in the design that it began in" {
  tab = at_the_drawing([])
  tab.click("New repair")
  tab.focus(css("#drawing"))
  press_all(tab, "1 space up")
  tab.click(role(:tab, "As found"))
  expect verdict(tab) == "There's no tower yet"
  tab.click(role(:tab, "Repair 1"))
  expect weights(tab)[2] == "1.20 t"
}

test "a mouse that passes over doesn't drag the keyboard's stroke" {
  tab = at_the_drawing([])
  press_all(tab, "1 space")
  point_at_cell(tab, 20, 3)
  press_all(tab, "up space")
  expect weights(tab)[2] == "1.20 t"
}

test "the arrows walk up the joints" {
  tab = at_the_drawing(pier)
  press_all(tab, "up up up")
  expect tab.texts(css(".inspector h2")) == ["Joint 1.0 m up"]
}

test "typing a repair's name picks no tool" {
  tab = at_the_drawing(pier)
  tab.click("New repair")
  tab.press_in("Name of this repair", "1")
  expect tab.attribute("Inspect", "aria-pressed") == "true"
}

test "the keys are listed" {
  tab = at_the_drawing(pier)
  tab.click("Keys")
  expect tab.has_text(role(:dialog), "Abandon a stroke")
  tab.press("escape")
  expect tab.count(role(:dialog)) == 0
}

test "a stroke that's still open is there after a reload" {
  tab = at_the_drawing([])
  press_all(tab, "1 space up up")
  tab.reload()
  expect weights(tab) == ["1.80 t", "0.00 t", "1.80 t"]
}

// Paints 1.8 t and leaves the stroke open, with a step to redo.
fn with_an_open_stroke() -> BrowserTab {
  tab = at_the_drawing([])
  tab.click("New repair")
  tab.focus(css("#drawing"))
  press_all(tab, "1 space space ctrl+z space up up")
  tab
}

test "no shortcut but Escape and Undo takes away the paint of an open stroke" {
  command = commands[each(0..commands.size)]
  tab = with_an_open_stroke()
  tab.press(command.keys.replace("mod", "ctrl"))
  tab.reload()
  expect weights(tab).last() == if command.id is :cancel | :undo { none } else { some("1.80 t") }
}

test "an open stroke is kept when its study is replaced, or its page is closed" {
  tab = with_an_open_stroke()
  if each(true, false) {
    tab.close()
    expect weights(open_tab("/")).last() == "1.80 t"
  } else {
    open_file(tab, json.encode(Example.pier.study()))
    tab.click("Replace")
    expect weights(tab).last() == "144.00 t"
    tab.click("Undo")
    expect weights(tab).last() == "1.80 t"
  }
}

test "a card has no figures while an open stroke leaves stone loose" {
  tab = open_study(Example.pier.study())
  tab.focus(css("#drawing"))
  press_all(tab, "4 up up left left left space right right right right right")
  expect tab.texts(css(".verdict h2, .outcome")) == List.filled(2, "Not connected to the ground")
  expect tab.count(css(".design dd")) == 0

  tab.press("escape")
  expect tab.texts(css(".verdict h2, .outcome")) == List.filled(2, "Every joint stays closed")
  expect tab.count(css(".design dd")) == 5 and tab.is_disabled("Undo")
}

// All that the cards say, and the masonry and the changes that they draw.
fn cards_in_full(tab: BrowserTab) -> (List<Text>, List<Text?>) {
  var paths = List<Text?>()
  for number in 1..=tab.count(css(".design")) {
    for part in ["edge", "changed"] {
      paths.push(tab.attribute(css(".design:nth-child({number}) .{part}"), "d"))
    }
  }

  (tab.texts(css(".design")), paths)
}

test "while the keys hold any stroke open, every card is what it will be when that ends" {
  set_time_limit(120s)

  // A stroke in the tower as found shows through in the repairs, and changes their work.
  shown = each(0, 1, 2)
  var rng = random.new(shown)
  tab = open_study(Study { ..Example.twin_gable.study(), shown })
  tab.focus(css("#drawing"))
  for _ in 0..8 {
    press_all(tab, "{1 + rng.below(4)} {["p", "b", "k"][rng.below(3)]} space")
    for _ in 0..rng.below(6) {
      tab.press(["up", "up", "down", "left", "right"][rng.below(5)])
    }

    while_open = cards_in_full(tab)
    expect tab.texts(css(".chosen :is(.outcome, .caution)"))
      == tab.texts(css(".verdict :is(h2, .caution)"))
    tab.press("space")
    expect cards_in_full(tab) == while_open
  }
}

// The path that shades one cell.
fn square(level: Int, column: Int) -> Text { cover([Spot { level, column }]) }

test "the cursor shows under open sky with a bell in hand" {
  tab = at_the_drawing(pier)
  press_all(tab, "6 up up")
  expect tab.attribute(css("#drawing .cursor"), "d") == square(1, 14)
}

// The cursor starts in this doorway, whose lintel is three cells up.
const gateway = ["###", "#.#", "#.#", "#.#"].map(line => ".".repeat(13) + line)

fn at_the_gateway() -> BrowserTab { at_the_drawing(gateway.map(line => line[..])) }

test "the cursor marks the cell that the arrows have reached, whatever is in hand" {
  tab = at_the_gateway()
  tab.press(commands[each(0..commands.size)].keys.replace("mod", "ctrl"))
  tab.press("down")

  // The walk is through the doorway, the stone and the sky, and then into a corner of the grid.
  var (level, column) = (0, 14)
  for (key, up, across, times) in [
    ("up", 1, 0, 5),
    ("right", 0, 1, 1),
    ("down", -1, 0, 6),
    ("right", 0, 1, 13),
  ] {
    for _ in 0..times {
      tab.press(key)
      (level, column) = (max(level + up, 0), min(column + across, 27))
      expect tab.attribute(css("#drawing .cursor"), "d") == square(level, column)
    }
  }
}

test "the cursor points out the cell that a bell would hang from, where there is one" {
  tab = at_the_gateway()
  press_all(tab, "6 up up")
  expect tab.attribute(css("#drawing .reach"), "d") == outline([Spot { level: 3, column: 14 }])
  press_all(tab, "up up up")
  expect tab.attribute(css("#drawing .reach"), "d") == ""
}

test "the cursor shows as soon as the keys reach the drawing, and goes when they leave" {
  tab = open_tower(pier)
  expect not tab.is_visible(css("#drawing .cursor"))
  tab.press_in(role(:tab, "As found"), "6")
  while not tab.is_focused(css("#drawing")) { tab.press("tab") }
  expect tab.is_visible(css("#drawing .cursor"))
  expect tab.attribute(css("#drawing .cursor"), "d") == square(0, 14)
  tab.press("tab")
  expect not tab.is_visible(css("#drawing .cursor"))
}
