// The steps that Undo and Redo go through. Each is a whole study.
import extra/undo
import ../model/conditions { Slider }
import ../model/study { Study }

const max_steps = 200

var steps = undo.History<Study>.new(max_steps: max_steps)

// A run of changes by one slider is one step.
var last_slider: Slider? = none

pub live can_undo = @steps.can_undo()
pub live can_redo = @steps.can_redo()

// Keeps a study that's about to be changed, by a slider or in some other way.
pub fn record(before: Study, slider: Slider?) {
  if slider is none or slider != @last_slider { @steps.record(before) }
  @last_slider = slider
}

// Returns the study to show in place of this one, if there's a step to undo.
pub fn step_back(take study: Study) -> Study? {
  @last_slider = none
  if @steps.undo(edit study) { study } else { none }
}

pub fn step_forward(take study: Study) -> Study? {
  @last_slider = none
  if @steps.redo(edit study) { study } else { none }
}

pub fn clear() {
  @last_slider = none
  @steps.clear()
}
