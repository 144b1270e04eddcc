// The tool that's in hand, and what pressing and dragging it does.
import widgets/toasts
import ../model/hanging { hook_for, toggled }
import ../model/painting { Place, Shape, Stroke }
import ../model/tower { BellSize, Material, column_count, level_count }
import ./desk
import ./open_stroke

pub type Tool = inspect | paint(Material) | hang(BellSize)

pub var tool = Tool.inspect
pub var shape = Shape.pen

// Where the tool is, if it's over the drawing.
pub var cursor: Place? = none

var is_pressed = false

// Until a joint is picked, or if the tower no longer has it, the worst one is inspected.
var picked_level: Int? = none

pub live has_picked_joint = @picked_level is not none

pub live inspected_level: Int? = desk.assessed.findings.map(findings => {
  if @picked_level is some(level) and level < findings.readings.size {
    level
  } else {
    findings.worst().level()
  }
})

pub fn pick_joint(level: Int) {
  if desk.assessed.findings is some(findings) {
    @picked_level = level.clamp(0, findings.readings.size - 1)
  }
}

pub fn follow_worst_joint() { @picked_level = none }

pub live hint: Text = match @tool {
  :inspect => "Press a course to inspect its joint, or choose a material and paint."
  :paint(_) => @shape.hint
  :hang(_) => "Press an opening to hang this bell, and press again to take it down."
}

pub fn pick_tool(tool: Tool) {
  desk.end_stroke()
  @tool = tool
}

pub fn pick_shape(shape: Shape) {
  // Only paint has a shape, so choosing one means painting.
  pick_tool(if @tool is :paint(_) { @tool } else { :paint(:stone) })
  @shape = shape
}

pub fn press(place: Place, by_pointer: Bool) {
  desk.end_stroke()
  @cursor = place
  @is_pressed = true
  match @tool {
    :inspect => pick_joint(place.level)
    :paint(material) =>
      open_stroke.begin(Stroke { material, shape: @shape, path: [place] }, is_dragged: by_pointer)
    :hang(size) => hang(size, place)
  }
}

fn hang(size: BellSize, place: Place) {
  if hook_for(desk.tower, place) is some(hook) {
    desk.set_tower(toggled(desk.tower, hook, size))
  } else {
    toasts.show("A bell needs an opening to hang in, with stone overhead.")
  }
}

pub fn move_to(place: Place) {
  if @cursor == place { return }
  @cursor = place
  open_stroke.extend(place)
  if @is_pressed and @tool == :inspect { pick_joint(place.level) }
}

pub fn lift() {
  @is_pressed = false
  desk.end_stroke()
}

pub fn leave() { @cursor = none }

// The keyboard's cursor starts on the ground, in the middle of the grid.
pub const home = Place { level: 0, column: column_count / 2 }

pub fn step(up: Int, across: Int) {
  from = @cursor else return move_to(home)
  level = (from.level + up).clamp(0, level_count - 1)
  move_to(Place { level, column: (from.column + across).clamp(0, column_count - 1) })
  if @tool == :inspect { pick_joint(level) }
}

// A key can't be held while the arrows are worked, so one press begins a stroke and the next ends
// it.
pub fn tap() {
  if open_stroke.stroke is not none { return lift() }
  press(@cursor else home, by_pointer: false)
  if @tool is not :paint(_) or @shape == :fill { lift() }
}
