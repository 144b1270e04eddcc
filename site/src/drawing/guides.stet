// Draws the aids to painting. All of these go inside the group that leans.
import ../model/hanging { hook_for }
import ../model/painting { Stroke }
import ../model/tower { Spot, column_count, level_count }
import ../state/desk
import ../state/hand
import ./geometry { cover, outline, x_of, y_of }

pub view Grid() {
  <rect class="grid" y={y_of(level_count)} width={x_of(column_count)} height={-y_of(level_count)}/>
}

pub view LooseCells(spots: [Spot]) {
  <path class="loose" d={cover(spots)}/>
  <path class="loose-edge" d={outline(spots)}/>
}

// Marks the cell that the tool is on, and outlines those that a press would act on.
pub view Cursor() {
  place = hand.cursor else hand.home
  reach: List<Spot> = match hand.tool {
    :inspect => []
    :paint(material) => Stroke { material, shape: hand.shape, path: [place] }.spots_on(desk.tower)
    :hang(_) => if hook_for(desk.tower, place) is some(hook) { [hook] } else { [] }
  }

  <g class.waiting={hand.cursor is none}>
    <path class="reach" d={outline(reach)}/>
    if place.spot() is some(spot) { <path class="cursor" d={cover([spot])}/> }
  </g>
}

// Points out the joint that's being inspected.
pub view InspectedJoint() {
  level = hand.inspected_level else return

  <g class="inspected" transform="translate(0 {y_of(level)})">
    <path class="rule" d="M0,0H{x_of(column_count)}"/>
    <path d="M0,0l-7,-4v8zM{x_of(column_count)},0l7,-4v8z"/>
  </g>
}
