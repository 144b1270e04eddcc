// The study that's on the desk, what's shown of it, and each change that can be made to it.
import ../model/conditions { Slider, slid }
import ../model/design { Design, Name }
import ../model/hanging { with_bell, with_every_way }
import ../model/study { Study, repainted }
import ../model/tower { Bell, Depth, Spot, Tower, Way }
import ./assessment { assessment }
import ./history
import ./open_stroke
import ./saving

pub live study = saving.study

// The tower that's shown, with any stroke that's open on it.
pub live tower = if open_stroke.stroke is some(stroke) {
  stroke.applied_to(@study.tower())
} else {
  @study.tower()
}

// The designs to compare. They wait for the end of a drag, but while the keys hold a stroke open,
// they're as they would be if it ended there.
pub live designs: List<Design> = if open_stroke.is_held_by_keys {
  repainted(@study, @tower).designs
} else {
  @study.designs
}

pub live depth = @study.depth
pub live conditions = @study.conditions
pub live assessed = assessment(@tower, @depth, @conditions)

pub live found = copy @designs[0].tower
live as_found = assessment(@found, @depth, @conditions)

// While a repair is shown, these are the findings for the tower as found.
pub live findings_before = if @study.shown > 0 { @as_found.findings } else { none }

fn change_to(next: Study, slider: Slider? = none) {
  if next == @study { return }
  history.record(@study, slider)
  saving.save(next)
}

pub fn open_study(study: Study) {
  end_stroke()
  change_to(study)
}

pub fn slide(slider: Slider, setting: Int) {
  change_to(Study { ..@study, conditions: slid(@conditions, slider, setting) }, slider)
}

pub fn set_tower(tower: Tower) {
  open_stroke.discard()
  var next = copy @study
  next.repaint(tower)
  change_to(next)
}

pub fn set_bell(hook: Spot, bell: Bell?) {
  end_stroke()
  set_tower(with_bell(@tower, hook, bell))
}

pub fn set_every_way(way: Way) {
  end_stroke()
  set_tower(with_every_way(@tower, way))
}

pub fn set_depth(depth: Depth) {
  end_stroke()
  change_to(Study { ..@study, depth })
}

// Looking at another design isn't a step to undo.
pub fn show_design(index: Int) {
  end_stroke()
  saving.save(Study { ..@study, shown: index })
}

pub fn add_repair() {
  end_stroke()
  var next = copy @study
  next.add_repair()
  change_to(next)
}

// A name that's blank is turned down.
pub fn rename_repair(typed: Str) {
  var next = copy @study
  next.designs[next.shown].name = Name.of(typed.trim()) else return
  change_to(next)
}

pub fn remove_repair() {
  end_stroke()
  var next = copy @study
  next.remove_repair()
  change_to(next)
}

pub fn end_stroke() {
  if open_stroke.stroke is not none { set_tower(copy @tower) }
}

// The keyboard can leave a stroke open for any length of time, and it looks like finished paint.
task keep_open_stroke {
  loop {
    await Window.wait_for(["pagehide"])
    end_stroke()
  }
}

// In the middle of a stroke, this takes back just that stroke.
pub fn undo_step() {
  if open_stroke.stroke is not none { return open_stroke.discard() }
  if history.step_back(@study) is some(earlier) { saving.save(earlier) }
}

// A stroke is a new step, so there's nothing to redo in the middle of one.
pub fn redo_step() {
  if open_stroke.stroke is not none { return }
  if history.step_forward(@study) is some(later) { saving.save(later) }
}
