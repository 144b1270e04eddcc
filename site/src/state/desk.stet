// The study that's on the desk, each change to it, and all that follows from it.
import storage
import extra/undo
import ../examples/examples { Example }
import ../model/conditions { Slider, slid }
import ../model/hanging { with_every_way, with_bell }
import ../model/painting { Place, Stroke }
import ../model/study { Design, Name, Study, repainted }
import ../model/tower { Bell, Depth, Spot, Tower, Way }
import ./assessment { assessment }

var history = undo.History<Study>.new(max_steps: 200)

// The study as this tab last saved it, which is where its steps lead back from.
var last_saved: Study? = none

live saved = storage.slot("study", Example.st_aldhelm.study(), on.outside_change: hear_other_tab())
pub live study = @saved.value
pub live is_unreadable = @saved.is_unreadable

// A run of changes by one slider is one step to undo.
var last_slider: Slider? = none

// A stroke is shown while it's being painted, but isn't part of the study until it ends.
pub var stroke: Stroke? = none
var is_dragged = false

pub live tower = if @stroke is some(stroke) {
  stroke.applied_to(@study.tower())
} else {
  @study.tower()
}

// The designs to compare. They wait for the end of a drag, but the keys can hold a stroke open for
// any length of time, so they're then as they would be if it ended there.
pub live designs: List<Design> = if @stroke is none or @is_dragged {
  @study.designs
} else {
  repainted(@study, @tower).designs
}

pub live depth = @study.depth
pub live conditions = @study.conditions
pub live can_undo = @history.can_undo()
pub live can_redo = @history.can_redo()

// The design that's shown, with any stroke that's being painted on it.
pub live assessed = assessment(@tower, @depth, @conditions)

pub live found = copy @designs[0].tower
live as_found = assessment(@found, @depth, @conditions)

// While a repair is shown, these are the findings for the tower as found.
pub live findings_before = if @study.shown > 0 { @as_found.findings } else { none }

fn change_to(next: Study, slider: Slider? = none) {
  if next == @study { return }
  if slider is none or slider != @last_slider { @history.record(@study) }
  @last_slider = slider
  save(next)
}

fn save(study: Study) {
  @last_saved = study
  @saved.set(study)
}

// Undoing after another tab has changed the study would erase that tab's work. If that tab has only
// looked at another design, there's none to erase.
fn hear_other_tab() {
  cancel_stroke()
  if @last_saved is some(own) and own.has_same_work_as(@study) { return }
  @last_slider = none
  @history.clear()
}

pub fn open_study(study: Study) {
  end_stroke()
  change_to(study)
}

pub fn slide(slider: Slider, setting: Int) {
  change_to(Study { ..@study, conditions: slid(@conditions, slider, setting) }, slider)
}

pub fn set_tower(tower: Tower) {
  @stroke = none
  var next = copy @study
  next.repaint(tower)
  change_to(next)
}

pub fn set_bell(hook: Spot, bell: Bell?) {
  end_stroke()
  set_tower(with_bell(@tower, hook, bell))
}

pub fn set_every_way(way: Way) {
  end_stroke()
  set_tower(with_every_way(@tower, way))
}

pub fn set_depth(depth: Depth) {
  end_stroke()
  change_to(Study { ..@study, depth })
}

// Looking at another design isn't a step to undo.
pub fn show_design(index: Int) {
  end_stroke()
  save(Study { ..@study, shown: index })
}

pub fn add_repair() {
  end_stroke()
  var next = copy @study
  next.add_repair()
  change_to(next)
}

// A name that's blank is turned down.
pub fn rename_repair(typed: Str) {
  var next = copy @study
  next.designs[next.shown].name = Name.of(typed.trim()) else return
  change_to(next)
}

pub fn remove_repair() {
  end_stroke()
  var next = copy @study
  next.remove_repair()
  change_to(next)
}

pub fn begin_stroke(stroke: Stroke, is_dragged: Bool) {
  @stroke = stroke
  @is_dragged = is_dragged
}

pub fn extend_stroke(place: Place) {
  if edit @stroke is some(stroke) { stroke.path.push(place) }
}

pub fn end_stroke() {
  if @stroke is not none { set_tower(copy @tower) }
}

pub fn cancel_stroke() { @stroke = none }

// The keyboard can leave a stroke open for any length of time, and it looks like finished paint.
task keep_open_stroke {
  loop {
    await Window.wait_for(["pagehide"])
    end_stroke()
  }
}

// In the middle of a stroke, this takes back just that stroke.
pub fn undo_step() {
  if @stroke is not none { return cancel_stroke() }
  @last_slider = none
  var earlier = copy @study
  if @history.undo(edit earlier) { save(earlier) }
}

// A stroke is a new step, so there's nothing to redo in the middle of one.
pub fn redo_step() {
  if @stroke is not none { return }
  @last_slider = none
  var later = copy @study
  if @history.redo(edit later) { save(later) }
}
