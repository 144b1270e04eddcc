// The keys can hold a stroke open for any length of time. These check that its paint is kept, and
// that the cards follow it.
import json
import random
import test_tabs { BrowserTab, css, open_tab, role }
import ./app
import ./examples/examples { Example }
import ./model/study { Study }
import ./state/commands { commands }
import ./steps { at_the_drawing, open_file, open_study, point_at_cell, press_all, verdict, weights }

with test_tabs

test "a stroke that's left open stays in the design that it began in" {
  tab = at_the_drawing([])
  tab.click("New repair")
  tab.focus(css("#drawing"))
  press_all(tab, "1 space up")
  tab.click(role(:tab, "As found"))
  expect verdict(tab) == "There's no tower yet"
  tab.click(role(:tab, "Repair 1"))
  expect weights(tab)[2] == "1.20 t"
}

test "a mouse that passes over doesn't drag the keyboard's stroke" {
  tab = at_the_drawing([])
  press_all(tab, "1 space")
  point_at_cell(tab, 20, 3)
  press_all(tab, "up space")
  expect weights(tab)[2] == "1.20 t"
}

test "a stroke that's still open is there after a reload" {
  tab = at_the_drawing([])
  press_all(tab, "1 space up up")
  tab.reload()
  expect weights(tab) == ["1.80 t", "0.00 t", "1.80 t"]
}

// Paints 1.8 t and leaves the stroke open, with a step to redo.
fn with_an_open_stroke() -> BrowserTab {
  tab = at_the_drawing([])
  tab.click("New repair")
  tab.focus(css("#drawing"))
  press_all(tab, "1 space space ctrl+z space up up")
  tab
}

test "no shortcut but Escape and Undo takes away the paint of an open stroke" {
  command = commands[each(0..commands.size)]
  tab = with_an_open_stroke()
  tab.press(command.keys.replace("mod", "ctrl"))
  tab.reload()
  expect weights(tab).last() == if command.id is :cancel | :undo { none } else { some("1.80 t") }
}

test "an open stroke is kept when its study is replaced, or its page is closed" {
  tab = with_an_open_stroke()
  if each(true, false) {
    tab.close()
    expect weights(open_tab("/")).last() == "1.80 t"
  } else {
    open_file(tab, json.encode(Example.pier.study()))
    tab.click("Replace")
    expect weights(tab).last() == "144.00 t"
    tab.click("Undo")
    expect weights(tab).last() == "1.80 t"
  }
}

test "a card has no figures while an open stroke leaves stone loose" {
  tab = open_study(Example.pier.study())
  tab.focus(css("#drawing"))
  press_all(tab, "4 up up left left left space right right right right right")
  expect tab.texts(css(".verdict h2, .outcome")) == List.filled(2, "Not connected to the ground")
  expect tab.count(css(".design dd")) == 0

  tab.press("escape")
  expect tab.texts(css(".verdict h2, .outcome")) == List.filled(2, "Every joint stays closed")
  expect tab.count(css(".design dd")) == 5 and tab.is_disabled("Undo")
}

// All that the cards say, and the masonry and the changes that they draw.
fn cards_in_full(tab: BrowserTab) -> (List<Text>, List<Text?>) {
  var paths = List<Text?>()
  for number in 1..=tab.count(css(".design")) {
    for layer in ["edge", "changed"] {
      paths.push(tab.attribute(css(".design:nth-child({number}) .{layer}"), "d"))
    }
  }

  (tab.texts(css(".design")), paths)
}

test "while the keys hold any stroke open, every card is what it will be when that ends" {
  set_time_limit(120s)

  // A stroke in the tower as found shows through in the repairs, and changes their work.
  shown = each(0, 1, 2)
  var rng = random.new(shown)
  tab = open_study(Study { ..Example.twin_gable.study(), shown })
  tab.focus(css("#drawing"))
  for _ in 0..8 {
    press_all(tab, "{1 + rng.below(4)} {["p", "b", "k"][rng.below(3)]} space")
    for _ in 0..rng.below(6) {
      tab.press(["up", "up", "down", "left", "right"][rng.below(5)])
    }

    while_open = cards_in_full(tab)
    expect tab.texts(css(".chosen :is(.outcome, .caution)"))
      == tab.texts(css(".verdict :is(h2, .caution)"))
    tab.press("space")
    expect cards_in_full(tab) == while_open
  }
}
