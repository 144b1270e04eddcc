// The tool that's in hand, and what pressing and dragging it does.
import ../model/painting { Place, Shape, Stroke }
import ../model/tower { Material }
import ./desk

pub type Tool = paint(Material)

pub var tool = Tool.paint(:stone)
pub var shape = Shape.pen

// Where the tool is, if it's over the drawing.
pub var cursor: Place? = none

pub fn pick_tool(tool: Tool) {
  desk.end_stroke()
  @tool = tool
}

pub fn pick_shape(shape: Shape) {
  desk.end_stroke()
  @shape = shape
}

pub fn press(place: Place) {
  desk.end_stroke()
  @cursor = place
  match @tool {
    :paint(material) => desk.begin_stroke(Stroke { material, shape: @shape, path: [place] })
  }
}

pub fn move_to(place: Place) {
  if @cursor == place { return }
  @cursor = place
  desk.extend_stroke(place)
}

pub fn lift() { desk.end_stroke() }

pub fn leave() { @cursor = none }
