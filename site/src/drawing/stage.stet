// The large drawing, which is painted on.
import ../model/painting { Place }
import ../state/desk
import ../state/hand
import ./forces { Core, FlaggedJoints, ThrustLine }
import ./gauge { Gauge }
import ./geometry { frame_height, frame_left, frame_top, frame_width, lean_transform, place_at }
import ./guides { Cursor, Grid, InspectedJoint, LooseCells }
import ./heat { Heat }
import ./legend { Colouring, Legend }
import ./masonry { Bells, Changes, Masonry }
import ./setting { Breeze, Ground, HeightScale }

var colouring = Colouring.materials

pub view Stage() {
  <div class="frame">
    <div class="stage"><Easel/><Gauge/></div>
    <p class="hint">{hand.hint}</p>
  </div>
  <Legend colouring={edit @colouring} is_repair={desk.study.shown > 0}/>
}

view Easel() {
  // Only the pointer that began a stroke can carry it on, so a second finger does nothing.
  var held_pointer: Int? = none

  fn press(event: PointerEvent) {
    if event.button != 0 or @held_pointer is not none { return }
    @held_pointer = event.id
    hand.press(place_of(event))
  }

  fn move(event: PointerEvent) {
    if (@held_pointer else event.id) == event.id { hand.move_to(place_of(event)) }
  }

  fn release(event: PointerEvent, is_canceled: Bool = false) {
    if @held_pointer != event.id { return }
    @held_pointer = none
    if is_canceled { desk.cancel_stroke() }
    hand.lift()
  }

  <svg
    id="drawing"
    class.painting={hand.tool != :inspect}
    viewBox="{frame_left} {frame_top} {frame_width} {frame_height}"
    role="img"
    aria-label="The tower in section"
    on.pointerdown={press(event)}
    on.pointermove={move(event)}
    on.pointerup={release(event)}
    on.pointercancel={release(event, is_canceled: true)}
    on.pointerleave={hand.leave()}
  >
    <Scene/>
  </svg>
}

fn place_of(event: PointerEvent) -> Place {
  place_at(event.x / event.width, event.y / event.height, desk.conditions.lean)
}

view Scene() {
  lean = desk.conditions.lean

  <Breeze wind={desk.conditions.wind}/>
  <Ground/>
  <HeightScale/>
  <g class="leaning" transform={lean_transform(lean)}>
    <Grid/>
    <Masonry tower={desk.tower}><Overlay/></Masonry>
  </g>
  <Bells tower={desk.tower} lean={lean}/>
  <g class="leaning" transform={lean_transform(lean)}>
    <InspectedJoint/>
    if desk.surveyed is :loose(spots) { <LooseCells spots={spots}/> }
    if desk.findings is some(findings) {
      <FlaggedJoints findings={findings}/>
      <ThrustLine findings={findings}/>
    }
    <Cursor/>
  </g>
}

// The core and a repair's changes are tints, which would falsify the pressure's colours.
view Overlay() {
  if @colouring == :pressure and desk.findings is some(findings) {
    <Heat tower={desk.tower} findings={findings}/>
  } else {
    if desk.study.shown > 0 {
      <Changes found={desk.study.found()} repair={desk.tower}/>
    }
    if desk.findings is some(findings) { <Core findings={findings}/> }
  }
}
