// These read back what ringing does to a tower, against sums done by hand.
import test_tabs { BrowserTab, css }
import ./app
import ./model/conditions { Conditions }
import ./model/study { Study }
import ./model/tower { Bell, Way }
import ./steps { bell_pier, card, enter, open_bell_pier, open_study, verdict, weights, with_a_bell }

with test_tabs

fn tonne(way: Way) -> Bell { Bell { weight: 1000, way } }

fn open_with(lines: [Str], way: Way, column: Int = 1) -> BrowserTab {
  open_study(Study.of(with_a_bell(lines, tonne(way), column: column), Conditions {}))
}

// The joint's position, its force's offset, and the shares of the shape, lean, wind and ringing.
fn offsets(tab: BrowserTab) -> List<Text> {
  tab.texts(css(".inspector .position")) + tab.texts(css(".inspector .value"))[2..7]
}

test "a fixed bell leaves the pier at rest" {
  tab = open_bell_pier(tonne(:fixed))
  expect weights(tab)[2] == "37.00 t" and verdict(tab) == "Every joint stays closed"
  expect offsets(tab) == ["At rest", "0.00 m", "0.00 m", "0.00 m", "0.00 m", "0.00 m"]
}

test "a swung bell uses half of the pier's core, and narrows its ranges" {
  // A push of 500 kg, 9.75 m up, moves 37 t by 132 mm, where the core ends at 250.
  tab = open_bell_pier(tonne(:swung))
  expect weights(tab)[2] == "37.00 t" and verdict(tab) == "Every joint stays closed"
  tab.click("Show the table")
  expect tab.texts(css(".joints tbody td"))[..7]
    == ["0.0 m", "37.00 t", "1.50 m", "0.13 m right", "53%", "6%", "Closed"]
  tab.click("0.0 m")
  expect offsets(tab)
    == ["Pushed right", "0.13 m right", "0.00 m", "0.00 m", "0.00 m", "0.13 m right"]
  expect tab.texts(css(".inspector .cause small")) == ["a push of 0.50 t"]
  expect tab.attribute(css("#gauge .bar:first-of-type"), "width") == "19.0"

  ranges: List<Text> = [
    "1.32° left to 1.32° right",
    "up to 117 km/h from the left, 117 from the right",
  ]
  expect tab.texts(css(".limits")) == ranges.map(range => "Stays closed: {range}")
  expect card(tab, 1)[1..] == ["37.00 t", "53%", "6%"] + ranges
}

test "a full-circle bell opens the pier's joints on both sides, and each is counted once" {
  tab = open_bell_pier(tonne(:full_circle))
  expect weights(tab)[2] == "37.00 t" and verdict(tab) == "19 joints would start to open"
  expect offsets(tab)[..2] == ["Pushed right", "0.53 m right"]
  expect tab.texts(css(".limits"))
    == ["Stays closed: never in this wind", "Stays closed: never at this lean"]

  // The force is 223 mm from the edge, so 669 mm stays closed and the other 831 opens.
  expect tab.count(css("#drawing .flag")) == 19 and tab.count(css(".design .flag.opening")) == 19
  expect tab.attribute(css("#drawing .flag:first-of-type"), "d")
    == "M0.0,0.0H10.0M10.0,0.0H16.6M13.4,0.0H20.0M20.0,0.0H30.0"
}

test "a deeper pier bears the same bell better, and a heavier bell tips it" {
  tab = open_bell_pier(tonne(:full_circle))
  enter(tab, "Depth", "2")
  expect weights(tab)[2] == "73.00 t" and verdict(tab) == "13 joints would start to open"
  enter(tab, "Depth", "4")
  expect weights(tab)[2] == "145.00 t" and verdict(tab) == "Every joint stays closed"
  enter(tab, "Depth", "1")
  enter(tab, "Weight of bell 1", "1500")
  expect verdict(tab) == "It would tip over" and tab.count(css("#drawing .flag.outside")) == 8
  expect tab.has_text(css(".verdict p"), "The force falls outside the stone at 8 joints.")
}

test "ringing presses a weak course harder, until it crushes" {
  lines = bell_pier[1..] + ["~~~"]
  if each(true, false) {
    (way, used) = each((Way.fixed, "40%"), (Way.swung, "61%"))
    expect card(open_with(lines, way), 1)[3] == used
  } else {
    tab = open_with(lines, :full_circle)
    expect verdict(tab) == "2 joints would crush" and offsets(tab)[0] == "Pushed right"

    // Both ends of each of those joints are marked.
    expect tab.count(css("#drawing .crush")) == 4
  }
}

test "the worst position is the one that adds to the lean" {
  tab = open_bell_pier(tonne(:swung), conditions: Conditions { lean: -40 })
  expect verdict(tab) == "9 joints would start to open"
  expect tab.texts(css(".inspector h2")) == ["Joint at the base"]
  expect offsets(tab)
    == ["Pushed left", "0.34 m left", "0.00 m", "0.21 m left", "0.00 m", "0.13 m left"]
  tab.click("Show the table")
  expect tab.texts(css(".joints tbody td"))[3..5] == ["0.34 m left", "135%"]
}

test "the caution about still air allows for the ringing" {
  tab = open_bell_pier(tonne(:swung), conditions: Conditions { lean: 40, wind: -120 })
  expect verdict(tab) == "Every joint stays closed"
  expect tab.texts(css(".caution")) == List<Text>.filled(
    2,
    "The wind is holding something up. In still air 9 joints would start to open.",
  )
}

test "a bell pushes only the piece that it hangs from" {
  (column, said) = each((1, "19 joints would start to open"), (9, "Every joint stays closed"))
  expect verdict(open_with(List<Str>.filled(20, "###...######"), :full_circle, column: column))
    == said
}

test "each cell is coloured by its highest pressure" {
  // The base has 242 kPa at rest. Pushed, it has 1,085 at the near edge, and 274 half a metre in.
  tab = open_bell_pier(tonne(:full_circle))
  expect tab.count(css("#drawing .sweep.tinted")) == 1
  tab.click("Pressure")
  expect tab.count(css("#drawing .sweep")) == 1 and tab.count(css("#drawing .sweep.tinted")) == 0
  for (band, cell) in [
    ("severe", "M0.0,0.0H10.0"), ("fair", "M10.0,0.0H20.0"), ("severe", "M20.0,0.0H30.0"),
  ] {
    expect (tab.attribute(css(".heat-{band}"), "d") else "").contains(cell)
  }
}

test "the line stays at rest, inside the band that the force sweeps" {
  (way, right, left) = each((Way.swung, "17.6", "12.4"), (Way.full_circle, "25.5", "4.5"))
  tab = open_bell_pier(tonne(way))
  band = tab.attribute(css("#drawing .sweep"), "points") else ""
  expect band.starts_with("{right},0.0 ") and band.ends_with(" {left},0.0")
  expect (tab.attribute(css("#drawing .thrust"), "points") else "").starts_with(
    "15.0,0.0 15.0,-10.0"
  )
  expect tab.count(css("#drawing .bell.{way.name} .swing")) == 1 and tab.is_visible("Sweep")

  tab.type("Ringing of bell 1", "Fixed")
  expect tab.count(css(".sweep, .swing")) == 0 and not tab.is_visible("Sweep")
}

test "a separate piece shows its own sweep, if a bell rings on it" {
  tab = open_with(List<Str>.filled(20, "###...######"), :full_circle)
  expect tab.count(css("#drawing .own-sweep")) == 20
  expect tab.count(css(`#drawing .own-sweep[d="M4.5,0.0H25.5"]`)) == 1
}
