// Starts from an example, and passes a study to someone else as a file.
import browser
import icons { Icon }
import json
import uploads
import widgets/dialog
import widgets/menus
import widgets/toasts
import ../examples/examples { Example, is_example }
import ../model/study { Study }
import ../state/desk
import ../state/hand

// The largest study is under three megabytes, so anything far larger was chosen by mistake.
const max_file_size = 6_000_000

pub view StudyButtons() {
  <menus.Menu class="ghost">
    view label() { <Icon name={icons.church}/>"Start from" }
    for example in Example.all {
      <menus.MenuItem aria-label={example.label} on.click={open_example(example)}>
        <span class="example">{example.label}<small>{example.note}</small></span>
      </menus.MenuItem>
    }
  </menus.Menu>
  <uploads.FileButton
    class="ghost"
    accept=".json"
    multiple={false}
    on.files={for file in value { open_file(file) }}
  >
    <Icon name={icons.folder_open}/>"Open"
  </uploads.FileButton>
  <button class="ghost" on.click={download()}><Icon name={icons.download}/>"Download"</button>
}

action open_example(example: Example) {
  skip if running

  if not await may_replace() { return }
  open(example.study())
  if example == :empty { hand.pick_tool(:paint(:stone)) }
}

fn may_replace() -> Bool {
  // A stroke that's still open is work too.
  desk.end_stroke()
  if is_example(desk.study) { return true }
  await dialog.confirm(
    "Replace this study?",
    detail: "The study that you have now will be replaced. To keep a copy, cancel and press Download first.",
    accept: "Replace",
    is_destructive: true,
  )
}

fn open(study: Study) {
  if study != desk.study {
    toasts.show("Opened. Undo brings back the study that you had.")
  }

  desk.open_study(study)
  hand.follow_worst_joint()
}

action open_file(file: File) {
  queue if running

  text = if Files.size(file) <= max_file_size { await Files.read_text(file) } else { none }
  if text is some(saved) and json.try_decode<Study>(saved) is some(study) {
    if await may_replace() { open(study) }
  } else {
    toasts.show(
      "{Files.name(file)} isn't a study from this page, so nothing has changed.",
      kind: :error,
    )
  }
}

fn download() {
  Files.download(File([json.pretty(json.encode(desk.study))], "tower-study.json"))
}
