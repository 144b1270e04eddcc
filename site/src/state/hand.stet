// The tool that's in hand, and what pressing and dragging it does.
import widgets/toasts
import ../model/hanging { hook_for, toggled }
import ../model/painting { Place, Shape, Stroke }
import ../model/tower { Bell, Material }
import ./desk

pub type Tool = paint(Material) | hang(Bell)

pub var tool = Tool.paint(:stone)
pub var shape = Shape.pen

// Where the tool is, if it's over the drawing.
pub var cursor: Place? = none

pub live hint: Text = match @tool {
  :paint(_) => @shape.hint
  :hang(_) => "Press an opening to hang a bell there. Press a bell of this kind to take it down."
}

pub fn pick_tool(tool: Tool) {
  desk.end_stroke()
  @tool = tool
}

pub fn pick_shape(shape: Shape) {
  // Only paint has a shape, so choosing one means painting.
  pick_tool(if @tool is :paint(_) { @tool } else { :paint(:stone) })
  @shape = shape
}

pub fn press(place: Place) {
  desk.end_stroke()
  @cursor = place
  match @tool {
    :paint(material) => desk.begin_stroke(Stroke { material, shape: @shape, path: [place] })
    :hang(bell) => hang(bell, place)
  }
}

fn hang(bell: Bell, place: Place) {
  if hook_for(desk.tower, place) is some(hook) {
    desk.set_tower(toggled(desk.tower, hook, bell))
  } else {
    toasts.show("A bell needs an opening to hang in, with stone overhead.")
  }
}

pub fn move_to(place: Place) {
  if @cursor == place { return }
  @cursor = place
  desk.extend_stroke(place)
}

pub fn lift() { desk.end_stroke() }

pub fn leave() { @cursor = none }
