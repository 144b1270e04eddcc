// Draws the aids to painting. All of these go inside the group that leans.
import ../model/hanging { hook_for }
import ../model/painting { Stroke }
import ../model/tower { Spot, column_count, level_count }
import ../state/desk
import ../state/hand
import ./geometry { cover, outline, x_of, y_of }

pub view Grid() {
  <rect class="grid" y={y_of(level_count)} width={x_of(column_count)} height={-y_of(level_count)}/>
}

pub view LooseCells(spots: [Spot]) {
  <path class="loose" d={cover(spots)}/>
  <path class="loose-edge" d={outline(spots)}/>
}

// Outlines the cells that a press would act on.
pub view Cursor() {
  place = hand.cursor else return
  spots = match hand.tool {
    :paint(material) => Stroke { material, shape: hand.shape, path: [place] }.spots_on(desk.tower)
    :hang(_) => if hook_for(desk.tower, place) is some(hook) { [hook] } else { [] }
  }

  <path class="cursor" d={outline(spots)}/>
}
