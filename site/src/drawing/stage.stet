// The large drawing, which is painted on.
import ../model/painting { Place }
import ../state/desk
import ../state/hand
import ../state/open_stroke
import ../wording/quantities { height_of }
import ./forces { Core, FlaggedJoints, ThrustLine }
import ./gauge { Gauge }
import ./geometry { frame_height, frame_left, frame_top, frame_width, lean_transform, place_at }
import ./guides { Cursor, Grid, InspectedJoint, LooseCells }
import ./heat { Heat }
import ./legend { Colouring, Legend }
import ./masonry { Bells, Changes, MarkedCells, Masonry }
import ./setting { Breeze, Ground, HeightScale }

var colouring = Colouring.materials

pub view Stage() {
  live is_ringing = desk.tower.is_ringing()

  <div class="frame">
    <div class="stage"><Easel/><Gauge/></div>
    <p class="hint">{hand.hint}</p>
    <CursorReport/>
  </div>
  <Legend colouring={edit @colouring} is_repair={desk.study.shown > 0} is_ringing={@is_ringing}/>
}

view Easel() {
  // Only the pointer that began a stroke can carry it on, so a second finger does nothing.
  var held_pointer: Int? = none

  fn press(event: PointerEvent) {
    if event.button != 0 or @held_pointer is not none { return }
    @held_pointer = event.id
    hand.press(place_of(event), by_pointer: true)
  }

  fn move(event: PointerEvent) {
    // A stroke that no pointer holds is the keyboard's, and a passing mouse mustn't drag it.
    is_hovering = @held_pointer is none and open_stroke.stroke is none
    if is_hovering or @held_pointer == event.id { hand.move_to(place_of(event)) }
  }

  fn release(event: PointerEvent, is_canceled: Bool = false) {
    if @held_pointer != event.id { return }
    @held_pointer = none
    if is_canceled { open_stroke.discard() }
    hand.lift()
  }

  <svg
    id="drawing"
    class.painting={hand.tool != :inspect}
    viewBox="{frame_left} {frame_top} {frame_width} {frame_height}"
    role="application"
    aria-label="The tower in section. The arrows move, and Space puts the tool down or lifts it."
    tabindex="0"
    on.keydown={steer(event)}
    on.blur={
      hand.lift()
      hand.leave()
    }
    on.pointerdown={press(event)}
    on.pointermove={move(event)}
    on.pointerup={release(event)}
    on.pointercancel={release(event, is_canceled: true)}
    on.pointerleave={if open_stroke.stroke is none { hand.leave() }}
  >
    <Scene/>
  </svg>
}

fn steer(event: KeyEvent) {
  match event.key {
    "ArrowUp" => hand.step(1, 0)
    "ArrowDown" => hand.step(-1, 0)
    "ArrowLeft" => hand.step(0, -1)
    "ArrowRight" => hand.step(0, 1)
    " " | "Enter" => if not event.repeat { hand.tap() }
    else => return
  }

  event.prevent_default()
}

// A screen reader can't see the cursor, so it's told what's under it.
view CursorReport() {
  <p class="sr-only" aria-live="polite">
    if hand.cursor?.spot() is some(spot) {
      "{desk.tower.at(spot).material.label}, column {spot.column + 1}, {height_of(spot.level)} up"
    }
  </p>
}

fn place_of(event: PointerEvent) -> Place {
  place_at(event.x / event.width, event.y / event.height, desk.conditions.lean)
}

view Scene() {
  lean = desk.conditions.lean

  <Breeze wind={desk.conditions.wind}/>
  <Ground/>
  <HeightScale/>
  <g class="leaning" transform={lean_transform(lean)}>
    <Grid/>
    <Masonry tower={desk.tower}><Overlay/></Masonry>
    <MarkedCells marks={desk.assessed.marks}/>
  </g>
  <Bells tower={desk.tower} lean={lean} are_numbered={true}/>
  <g class="leaning" transform={lean_transform(lean)}>
    <InspectedJoint/>
    if desk.assessed.surveyed is :loose(spots) { <LooseCells spots={spots}/> }
    if desk.assessed.findings is some(findings) {
      <FlaggedJoints findings={findings}/>
      <ThrustLine findings={findings} is_tinted={@colouring == :materials}/>
    }
    <Cursor/>
  </g>
}

// The core and a repair's changes are tints, which would falsify the pressure's colours.
view Overlay() {
  if @colouring == :pressure and desk.assessed.findings is some(findings) {
    <Heat tower={desk.tower} findings={findings}/>
  } else {
    if desk.study.shown > 0 {
      <Changes found={desk.study.found()} repair={desk.tower}/>
    }
    if desk.assessed.findings is some(findings) { <Core findings={findings}/> }
  }
}
