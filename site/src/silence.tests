// These read back what a headline would be with the bells silent, under the verdict and on the
// cards.
import json
import test_tabs { BrowserTab, css, open_tab, role }
import ./app
import ./examples/examples { Example }
import ./model/conditions { Conditions }
import ./model/study { Study }
import ./model/tower { Bell, pictured }
import ./steps {
  bell_pier, enter, open_bell_pier, open_study, pier, point_at_cell, press_cell, set_all_bells,
  start_from, with_a_bell,
}

with test_tabs

const closed: List<Text> = ["Every joint stays closed"]

fn if_silent(headline: Str, silent: Str) -> List<Text> {
  [headline, "With the bells silent, {silent}."]
}

// The same, where the silent tower would have a worse kind of verdict in still air.
fn if_silent_in_wind(headline: Str, silent: Str, still: Str) -> List<Text> {
  [
    headline,
    "With the bells silent, {silent}. But the wind is holding the silent tower up. Silent in still air, {still}.",
  ]
}

// The headline, and then the line about silent bells if there is one.
fn silence_in_verdict(tab: BrowserTab) -> List<Text> {
  tab.texts(css(".verdict :is(h2, .silence)"))
}

fn silence_on_cards(tab: BrowserTab) -> List<List<Text>> {
  List.filled_by(
    tab.count(css(".design")),
    index => tab.texts(css(".design:nth-child({index + 1}) :is(.outcome, .silence)")),
  )
}

// For a study of one design, whose card has to say just what the verdict does.
fn silence_in_both(tab: BrowserTab) -> List<Text> {
  expect silence_on_cards(tab) == [silence_in_verdict(tab)]
  silence_in_verdict(tab)
}

test "silence would close the ring of four, and its repairs need none" {
  tab = open_tab("/")
  start_from(tab, "Ring of four")
  as_found = if_silent("5 joints would start to open", "every joint stays closed")
  expect silence_in_verdict(tab) == as_found and silence_on_cards(tab) == [as_found, closed, closed]
  for bell in 1..=4 { expect tab.value("Ringing of bell {bell}") == "full_circle" }
}

test "each card speaks for its own design, whichever is shown" {
  tab = open_study(Example.ringing_tower.study())
  tab.type("Lean", "80")
  expected = [
    if_silent("25 joints would start to open", "5 joints would start to open"),
    if_silent("7 joints would start to open", "5 joints would start to open"),
    if_silent("18 joints would start to open", "every joint stays closed"),
  ]

  for index, name in ["As found", "Swing them", "Thicker walls"] {
    tab.click(role(:tab, name))
    expect silence_in_verdict(tab) == expected[index] and silence_on_cards(tab) == expected
  }
}

test "St Aldhelm's has the line only while it rings, even where silence wouldn't help" {
  tab = open_tab("/")
  expect tab.count(css(".silence")) == 0
  enter(tab, "Depth", "5")
  set_all_bells(tab, "Full circle")
  as_found = if_silent("10 joints would start to open", "8 joints would start to open")
  spire_off = if_silent("8 joints would start to open", "8 joints would start to open")
  expect silence_in_verdict(tab) == as_found
    and silence_on_cards(tab) == [as_found, closed, closed, spire_off]
  tab.click("Undo")
  expect tab.count(css(".silence")) == 0 and tab.count(css("#drawing .fixed")) == 2
}

test "a pier that ringing would tip is told what silence would leave" {
  tab = open_bell_pier(Bell { weight: 1500, way: :full_circle })
  expect silence_in_both(tab) == if_silent("It would tip over", "every joint stays closed")
  tab.type("Lean", "60")
  expect silence_in_both(tab) == if_silent("It would tip over", "5 joints would start to open")
}

test "silence would keep a weak course from crushing" {
  tower = with_a_bell(bell_pier[1..] + ["~~~"], Bell { weight: 1000, way: :full_circle })
  expect silence_in_both(open_study(Study.of(tower, Conditions {})))
    == if_silent("2 joints would crush", "every joint stays closed")
}

test "the line comes with the wind, and goes when the bell is fixed" {
  tab = open_bell_pier(Bell { weight: 1000, way: :swung })
  expect silence_in_both(tab) == closed
  tab.type("Wind", "130")
  expect silence_in_both(tab)
    == if_silent("4 joints would start to open", "every joint stays closed")
  tab.type("Wind", "180")
  expect silence_in_both(tab)
    == if_silent("11 joints would start to open", "2 joints would start to open")
  tab.type("Ringing of bell 1", "Fixed")
  expect silence_in_both(tab) == ["2 joints would start to open"]
}

test "a silent bell hangs at its full weight, and the line follows the weight and the depth" {
  // The weak cell can bear 30.6 t for each metre of depth, and has 23.4 t of stone on it. Its own
  // 0.4 t is on the joint below.
  lines = List<Str>.filled(13, "###")
  var tower = pictured(lines + [".~."])
  tower.courses[13][1].bell = Bell { weight: 6000, way: :full_circle }
  tab = open_study(Study.of(tower, Conditions {}))
  expect silence_in_both(tab) == if_silent("It would tip over", "every joint stays closed")
  enter(tab, "Weight of bell 1", "7000")
  expect silence_in_both(tab) == if_silent("It would tip over", "1 joint would crush")
  enter(tab, "Weight of bell 1", "8000")
  expect silence_in_both(tab) == if_silent("It would tip over", "2 joints would crush")
  enter(tab, "Depth", "2")
  expect silence_in_both(tab) == if_silent("It would tip over", "every joint stays closed")
}

test "the line follows a stroke as it's painted, and there's none while anything is loose" {
  tab = open_bell_pier(Bell { weight: 1500, way: :full_circle })
  before = if_silent("It would tip over", "every joint stays closed")

  // On its left cell alone, the pier's weight is past the edge of what's under it.
  tab.click("Opening")
  point_at_cell(tab, 0, 2)
  tab.pointer_down()
  point_at_cell(tab, 0, 1)
  after = if_silent("It would tip over", "it would tip over")
  expect silence_in_verdict(tab) == after and silence_on_cards(tab) == [before]
  tab.pointer_up()
  expect silence_in_both(tab) == after

  press_cell(tab, 0, 0)
  expect silence_in_both(tab) == ["Not connected to the ground"]
  tab.click("Undo")
  tab.click("Undo")
  expect silence_in_both(tab) == before
}

test "the line stands beside the caution about still air, and is for the wind that's blowing" {
  tab = open_bell_pier(Bell { weight: 1000, way: :full_circle }, conditions: Conditions {
    lean: 60,
    wind: -180,
  })

  expect tab.texts(css(".verdict .caution")) == [
    "The wind is holding something up. In still air it would tip over.",
    "With the bells silent, every joint stays closed. But the wind is holding the silent tower up. Silent in still air, 4 joints would start to open.",
  ]
}

test "the line says when the wind is holding the silent tower up" {
  tower = with_a_bell(pier, Bell { weight: 500, way: :full_circle })
  tab = open_study(Study.of(tower, Conditions { lean: 100, wind: -180 }))
  expect silence_in_both(tab)
    == if_silent_in_wind("It would tip over", "every joint stays closed", "it would tip over")

  // The ringing pier tips in any wind, so it has no caution of its own.
  expect tab.count(css(".caution.wind")) == 0
  tab.type("Wind", "-100")
  expect silence_in_both(tab)
    == if_silent_in_wind("It would tip over", "13 joints would start to open", "it would tip over")
  tab.type("Wind", "0")
  expect silence_in_both(tab) == if_silent("It would tip over", "it would tip over")
}

test "each card says whether the wind is holding up its own silent tower" {
  tab = open_study(Example.ringing_tower.study())
  tab.type("Lean", "70")
  tab.type("Wind", "-100")
  (silent, still) = ("every joint stays closed", "1 joint would start to open")
  expect silence_on_cards(tab) == [
    if_silent_in_wind("16 joints would start to open", silent, still),
    if_silent_in_wind("1 joint would start to open", silent, still),
    if_silent("4 joints would start to open", silent),
  ]
}

test "the line has the headline that pressing Fixed gives, when only one of the bells rings" {
  (example, lean) =
    each((Example.st_aldhelm, "120"), (Example.twin_gable, "-20"), (Example.ringing_tower, "100"))
  tab = open_study(example.study())
  tab.type("Lean", lean)
  set_all_bells(tab, "Fixed")
  tab.type("Ringing of bell 2", "Swung")
  ringing = silence_in_verdict(tab)
  set_all_bells(tab, "Fixed")
  expect silence_in_verdict(tab).size == 1
    and ringing == if_silent(ringing[0], silence_in_verdict(tab)[0].lower_ascii())
}

test "the line changes nothing in the study, counts no work and leaves nothing to undo" {
  study = Study { ..Example.ringing_tower.study(), conditions: Conditions { lean: 80, wind: 40 } }
  tab = open_study(study)
  expect tab.count(css(".silence")) == 4 and tab.is_disabled("Undo")
  expect tab.texts(css(".design:not(:first-child) dl > :last-child dd"))
    == ["4 bells rehung", "25.50 m³ built"]
  tab.click("Download")
  expect json.decode<Study>(tab.downloads()[0].body.utf8_lossy()) == study
  expect tab.stored(:local, "study") == json.encode(study)
}

// How far the sliders are below the top of the verdict, which doesn't depend on the scrolling.
fn slider_drop(tab: BrowserTab) -> F64 {
  tab.bounding_box("Lean").y - tab.bounding_box(css(".verdict")).y
}

test "the sliders stay where they are as the line comes and goes" {
  set_time_limit(120s)

  // The second pier has a shelf that overhangs, and so has that caution throughout.
  (shelf, overhangs) = each((".....###", 0), ("#############", 1))
  lines = List<Str>.filled(21, ".....###") + [shelf, ".....###"]
  tower = with_a_bell(lines, Bell { weight: 1000, way: :swung }, column: 6)
  tab = open_study(Study.of(tower, Conditions {}))
  tab.resize(each(360, 390, 800, 1100, 1400), 900)
  before = slider_drop(tab)
  expect silence_in_verdict(tab) == closed and tab.count(css(".verdict .overhangs")) == overhangs

  // The second has the longest explanation, and the last has the wind's caution too.
  for (lean, wind) in [("0", "150"), ("120", "30"), ("120", "-130")] {
    tab.type("Lean", lean)
    tab.type("Wind", wind)
    expect silence_in_verdict(tab).size == 2 and (slider_drop(tab) - before).abs() < 1.0
  }

  expect tab.count(css(".verdict .wind")) == 1
  tab.type("Ringing of bell 1", "Fixed")
  expect silence_in_verdict(tab).size == 1 and (slider_drop(tab) - before).abs() < 1.0
}

test "the sliders stay where they are as the line goes on to speak of the wind" {
  set_time_limit(120s)

  // The first has the longest explanation. The second has the ringing design's caution too, and a
  // cell that bridges a gap throughout.
  bridged = bell_pier[2..] + ["#o#", "#.#"]
  (lines, weight, lean, wind, cautions) =
    each((pier, 500, "100", "-100", 1), (bridged, 1000, "90", "-190", 3))
  tab = open_study(Study.of(with_a_bell(lines, Bell { weight, way: :full_circle }), Conditions {}))
  tab.resize(each(360, 390, 800, 1100, 1400), 900)
  before = slider_drop(tab)
  tab.type("Lean", lean)
  tab.type("Wind", wind)
  expect silence_in_verdict(tab)[1].contains("Silent in still air")
  expect tab.count(css(".verdict .caution")) == cautions
  expect (slider_drop(tab) - before).abs() < 1.0
}
