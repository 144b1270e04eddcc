import ../model/conditions { Conditions }
import ../model/sketches { heaviest_tower }
import ../model/tower { Tower }

test "the largest study that can be downloaded is small enough to open" {
  // Every repair has every cell, bell and way as its own, and the tower as found has come to match.
  var study = Study.of(Tower.empty(), Conditions {})
  while study.has_room() {
    study.add_repair()
    study.repaint(heaviest_tower(way: :full_circle))
  }

  study.shown = 0
  study.repaint(heaviest_tower(way: :full_circle))
  text = json.pretty(json.encode(study))
  expect text.size < max_file_size / 2
  expect json.decode<Study>(text) == study
}
