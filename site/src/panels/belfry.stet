// The tower's depth, and the bells of the design that's shown.
import icons { Icon }
import widgets/toasts
import ../model/tower {
  Bell, BellWeight, Depth, Spot, Way, max_bell_weight, max_depth, min_bell_weight,
}
import ../state/desk
import ../wording/quantities { height_of }
import ./field { Field }

pub view Belfry() {
  live hooks = desk.tower.hooks()

  <section aria-label="Depth and bells">
    <div class="line">
      <b>"Depth"</b>
      <Field
        class="figure"
        type="number"
        aria-label="Depth"
        min="1"
        max={max_depth}
        entered="{desk.depth}"
        on.enter={set_depth(value)}
      />
      <span>"m"</span>
      <small>"front to back, in all designs"</small>
    </div>
    if not @hooks.is_empty() { <AllBells hooks={@hooks}/> }
    <ul aria-label="Bells" tabindex="-1">
      for index, hook in @hooks key (desk.study.shown, hook) row_height 34 {
        bell = desk.tower.at(hook).bell else continue
        <BellRow number={index + 1} hook={hook} bell={bell}/>
      }
    </ul>
  </section>
}

view AllBells(hooks: [Spot]) {
  <div class="line">
    <b>"All bells"</b>
    <div class="segmented" role="group" aria-label="Ring all bells">
      for way in Way.all {
        <button
          class="small"
          aria-pressed={hooks.all(hook => desk.tower.at(hook).bell?.way == way)}
          on.click={desk.set_every_way(way)}
        >
          {way.label}
        </button>
      }
    </div>
  </div>
}

view BellRow(number: Int, hook: Spot, bell: Bell) {
  <li class="line">
    <span class="name">"Bell {number}"<small>"{height_of(hook.level)} up"</small></span>
    <Field
      class="figure"
      type="number"
      aria-label="Weight of bell {number}"
      min={min_bell_weight}
      max={max_bell_weight}
      entered="{bell.weight}"
      on.enter={set_weight(hook, bell, value)}
    />
    <span>"kg"</span>
    <select
      aria-label="Ringing of bell {number}"
      value={bell.way}
      on.change={desk.set_bell(hook, Bell { ..bell, way: value })}
    >
      for way in Way.all { <option value={way.name}>{way.label}</option> }
    </select>
    <button
      class="ghost small icon"
      aria-label="Take down bell {number}"
      data-tip="Take it down"
      on.click={desk.set_bell(hook, none)}
    >
      <Icon name={icons.trash_2}/>
    </button>
  </li>
}

fn set_depth(typed: Str) {
  if whole_number(typed) is some(metres) and Depth.of(metres) is some(depth) {
    desk.set_depth(depth)
  } else {
    toasts.show("The depth is whole metres from 1 to {max_depth}.", kind: :error)
  }
}

fn set_weight(hook: Spot, bell: Bell, typed: Str) {
  if whole_number(typed) is some(kilograms) and BellWeight.of(kilograms) is some(weight) {
    desk.set_bell(hook, Bell { ..bell, weight })
  } else {
    limits = "{min_bell_weight} to {max_bell_weight.with_commas()}"
    toasts.show("A bell's weight is whole kilograms from {limits}.", kind: :error)
  }
}

fn whole_number(typed: Str) -> Int? {
  number = try typed.to_float()
  if number == number.floor() { number.to_int() } else { none }
}

expect whole_number(each("500", "500.0", "5e2")) == 500
expect whole_number(each("", "62.5", "1e300", "heavy")) is none
