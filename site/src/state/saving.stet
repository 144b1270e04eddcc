// Keeps the study in the browser, where every tab shares it.
import storage
import ../examples/examples { Example }
import ../model/study { Study }
import ./history
import ./open_stroke

// The study as this tab last saved it, which is where its steps to undo lead back from.
var last_saved: Study? = none

live saved = storage.slot("study", Example.st_aldhelm.study(), on.outside_change: hear_other_tab())
pub live study = @saved.value
pub live is_unreadable = @saved.is_unreadable

pub fn save(study: Study) {
  @last_saved = study
  @saved.set(study)
}

// Undoing after another tab has changed the study would erase that tab's work. If that tab has only
// looked at another design, there's none to erase.
fn hear_other_tab() {
  open_stroke.discard()
  if @last_saved is some(own) and own.has_same_work_as(@study) { return }
  history.clear()
}
