// A field for something in the study.
import browser
import widgets/shortcuts
import ../state/desk

// The browser's own Undo would put an old figure back in the field, and leave the study as it is.
// So Undo takes back any typing that hasn't been entered, and otherwise is the study's.
pub view Field(entered: Str, on.enter: Str, ...input) {
  fn undo(event: Event) {
    field = take_over(event) else return
    is_typing = field.value != entered
    start_afresh(field, entered)
    if not is_typing { desk.undo_step() }
  }

  fn redo(event: Event) {
    field = take_over(event) else return
    if field.value != entered { return }
    start_afresh(field, entered)
    desk.redo_step()
  }

  <input
    ...
    value={entered}
    on.change={on.enter(value)}
    on.keydown={
      key = browser.event_of(event.handle) else return
      match shortcuts.keys_of(event) else "" {
        "mod+z" => undo(key)
        "mod+shift+z" => redo(key)
        else => {}
      }
    }
    on.beforeinput={
      // The browser's menus have an Undo too.
      edited = browser.event_of(event.handle)?.as<InputEvent>() else return
      if edited.input_type == "historyUndo" { undo(edited) }
    }
  />
}

// Keeps the browser from acting on a field's event, and gives that field if it has the focus. The
// browser sends its Undo to the last field that was typed in, even from a dialog.
fn take_over(event: Event) -> HTMLInputElement? {
  event.prevent_default()
  field = event.target?.as<HTMLInputElement>() else panic("a field hears only its own events")
  if field.matches(":focus") { field } else { none }
}

// Until a field is left, the browser compares each entry with what it held when the typing began,
// and drops one that's the same. The page holds back the field's new values for that long too.
fn start_afresh(field: HTMLInputElement, entered: Str) {
  field.value = entered
  field.blur()
  field.focus()
}
