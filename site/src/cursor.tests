// These read back the cursor, which shows where the keys would act.
import test_tabs { BrowserTab, css, role }
import ./app
import ./drawing/geometry { cover, outline }
import ./model/tower { Spot }
import ./state/commands { commands }
import ./steps { at_the_drawing, open_tower, pier, press_all }

with test_tabs

// The path that shades one cell.
fn square(level: Int, column: Int) -> Text { cover([Spot { level, column }]) }

test "the cursor shows under open sky with a bell in hand" {
  tab = at_the_drawing(pier)
  press_all(tab, "6 up up")
  expect tab.attribute(css("#drawing .cursor"), "d") == square(1, 14)
}

// The cursor starts in this doorway, whose lintel is three cells up.
const gateway = ["###", "#.#", "#.#", "#.#"].map(line => ".".repeat(13) + line)

fn at_the_gateway() -> BrowserTab { at_the_drawing(gateway.map(line => line[..])) }

test "the cursor marks the cell that the arrows have reached, whatever is in hand" {
  tab = at_the_gateway()
  tab.press(commands[each(0..commands.size)].keys.replace("mod", "ctrl"))
  tab.press("down")

  // The walk is through the doorway, the stone and the sky, and then into a corner of the grid.
  var (level, column) = (0, 14)
  for (key, up, across, times) in [
    ("up", 1, 0, 5),
    ("right", 0, 1, 1),
    ("down", -1, 0, 6),
    ("right", 0, 1, 13),
  ] {
    for _ in 0..times {
      tab.press(key)
      (level, column) = (max(level + up, 0), min(column + across, 27))
      expect tab.attribute(css("#drawing .cursor"), "d") == square(level, column)
    }
  }
}

test "the cursor points out the cell that a bell would hang from, where there is one" {
  tab = at_the_gateway()
  press_all(tab, "6 up up")
  expect tab.attribute(css("#drawing .reach"), "d") == outline([Spot { level: 3, column: 14 }])
  press_all(tab, "up up up")
  expect tab.attribute(css("#drawing .reach"), "d") == ""
}

test "the cursor shows as soon as the keys reach the drawing, and goes when they leave" {
  tab = open_tower(pier)
  expect not tab.is_visible(css("#drawing .cursor"))
  tab.press_in(role(:tab, "As found"), "6")
  while not tab.is_focused(css("#drawing")) { tab.press("tab") }
  expect tab.is_visible(css("#drawing .cursor"))
  expect tab.attribute(css("#drawing .cursor"), "d") == square(0, 14)
  tab.press("tab")
  expect not tab.is_visible(css("#drawing .cursor"))
}
