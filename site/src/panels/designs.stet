// The tabs for the tower as found and its repairs.
import icons { Icon }
import widgets/tabs
import ../model/design { max_name_length }
import ../state/desk
import ./field { Field }

pub view DesignTabs() {
  <div class="bar">
    <tabs.Tabs
      id="designs"
      aria-label="Designs"
      items={List.filled_by(desk.study.designs.size, index => Int(index))}
      selected={desk.study.shown}
      on.select={desk.show_design(value)}
    >
      view label(index) { {desk.study.designs.get(index)?.name else ""} }
    </tabs.Tabs>
    if desk.study.has_room() {
      <button class="ghost small" on.click={desk.add_repair()}>
        <Icon name={icons.plus}/><span>"New repair"</span>
      </button>
    }
  </div>
}

// The name of the repair that's shown, and the way to be rid of it.
pub view RepairControls() {
  if desk.study.shown == 0 { return }

  name: Text = desk.study.designs[desk.study.shown].name

  <div class="repair">
    <Field
      class="name"
      key={desk.study.shown}
      aria-label="Name of this repair"
      maxlength={max_name_length}
      entered={name}
      on.enter={desk.rename_repair(value)}
    />
    <button
      class="ghost icon"
      aria-label="Delete this repair"
      data-tip="Delete this repair"
      on.click={desk.remove_repair()}
    >
      <Icon name={icons.trash_2}/>
    </button>
  </div>
}
