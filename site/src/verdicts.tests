// These read back each kind of verdict, with its colour, against sums done by hand.
import test_tabs { BrowserTab, css }
import ./app
import ./model/conditions { Conditions }
import ./model/sketches { heaviest_tower }
import ./model/study { Study }
import ./model/tower { BellSize, Cell }
import ./steps { open_study, open_tower, pier, verdict, weights }

with test_tabs

// The headline, if it has the given class, and then the explanation.
fn explained_verdict(tab: BrowserTab, class: Str) -> List<Text> {
  tab.texts(css(".verdict .headline.{class}, .verdict [role=status] p"))
}

test "a closed tower says where the force comes nearest to the core's edge" {
  // The top course sits on five cells, a quarter of a metre off their centre.
  expect explained_verdict(open_tower(["######..", "#####...", "########"]), "closed") == [
    "Every joint stays closed",
    "The force is within the core all the way down. It comes nearest to the core's edge 1.0 m up.",
  ]
}

test "one joint that opens is enough to change the verdict" {
  // The base's force is 170 mm off centre and the next one's is 161.5, where the core ends at 166.
  expect explained_verdict(open_tower(pier, Conditions { lean: 34 }), "opening") == [
    "1 joint would start to open",
    "The force is still on the stone, but has left the core that keeps a joint shut. The worst is at the base.",
  ]
}

test "crushing is placed at the most overloaded joint, and comes before opening" {
  // The joints at the neck have 2.5 times what they can bear, and those at the base 1.1 times. The
  // top two forces are 500 and 312 mm off centre, where the core ends at 250.
  lines =
    ["#####", "###.."] + List<Str>.filled(24, "#####") + ["..~.."] + List<Str>.filled(8, "#####")
  expect explained_verdict(open_tower(lines + [".~~~."]), "crushing") == [
    "4 joints would crush",
    "The pressure is more than the masonry can bear. The worst is 4.5 m up. 2 joints would start to open.",
  ]
}

test "tipping comes first, and the rest is still told" {
  // The third joint's force is 5 mm from the edge, so all its load is on 15 mm of stone.
  expect explained_verdict(open_tower(pier, Conditions { lean: 110 }), "outside") == [
    "It would tip over",
    "The force falls outside the stone at 2 joints. The worst is at the base. 12 joints would start to open. 1 joint would crush.",
  ]
}

test "one small piece that tips is the verdict on a sound tower" {
  // Its force is 500 mm off its foot's centre under the top course, and 375 mm at the base.
  tab = open_tower(["######.###", "######.#.."])
  expect explained_verdict(tab, "outside") == [
    "It would tip over",
    "The force falls outside the stone at 2 joints. The worst is 0.5 m up.",
  ]
}

test "the heaviest tower that can be painted is read in the strongest wind" {
  // Its 1,344 cells weigh 600 kg each, and their bells 10 t.
  tab = open_study(Study.of(heaviest_tower(), Conditions { lean: 120, wind: 200 }))
  expect weights(tab) == ["806.40 t", "13440.00 t", "14246.40 t"]

  // Under n courses the peak is 207.97 n × (1 + 0.0129 n) kPa, which passes 6,000 from 23 on.
  expect verdict(tab) == "26 joints would crush"
}

test "a grid that's full of stone and bourdons crushes at its foot in the strongest wind" {
  var tower = heaviest_tower()
  for edit course in tower.courses {
    course.fill(Cell { material: :stone, bell: BellSize.bourdon.bell() })
  }

  tab = open_study(Study.of(tower, Conditions { lean: 120, wind: 200 }))
  expect weights(tab) == ["806.40 t", "5376.00 t", "6182.40 t"]

  // Under n courses the peak is 90.25 n × (1 + 0.01296 n) kPa, which passes 6,000 from 43 on.
  expect explained_verdict(tab, "crushing") == [
    "6 joints would crush",
    "The pressure is more than the masonry can bear. The worst is at the base.",
  ]
}

// Where a band of one slider's track starts, and how many settings it covers.
fn band(tab: BrowserTab, slider: Int, class: Str) -> (Text?, Text?) {
  rect = css(".slider:nth-child({slider}) .{class}")
  (tab.attribute(rect, "x"), tab.attribute(rect, "width"))
}

test "the ranges stop where masonry would crush" {
  // The weak course has 94% of what it can bear in still air.
  tab = open_tower(List<Str>.filled(47, "#########") + ["~~~~~~~~~"])
  ranges: List<Text> = [
    "0.23° left to 0.23° right",
    "up to 86 km/h from the left, 86 from the right",
  ]
  expect verdict(tab) == "Every joint stays closed"
  expect tab.texts(css(".limits")) == ranges.map(range => "Stays closed: {range}")
  expect tab.texts(css(".design dd"))[3..] == ranges
  expect band(tab, 1, "closed") == ("-4.5", "9")
  expect not tab.has_text(css("main"), "can still crush")

  tab.type("Wind", "86")
  expect verdict(tab) == "Every joint stays closed"
  tab.type("Wind", "87")
  expect verdict(tab) == "1 joint would crush"
  expect band(tab, 2, "closed") == ("-86.5", "173") and band(tab, 2, "opening") == ("-200.5", "401")
}

test "a tower that crushes at every setting has no range, and no green" {
  tab = open_tower(List<Str>.filled(18, "###") + [".~."])
  ranges: List<Text> = ["never in this wind", "never at this lean"]
  expect verdict(tab) == "2 joints would crush"
  expect tab.texts(css(".limits")) == ranges.map(range => "Stays closed: {range}")
  expect tab.texts(css(".design dd"))[3..] == ranges
  expect tab.count(css(".track .closed")) == 0 and tab.count(css(".track .opening")) == 2
}
