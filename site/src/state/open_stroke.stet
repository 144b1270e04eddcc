// A stroke that's still being painted. It's shown, but isn't part of the study until
// `desk.end_stroke` makes it so.
import ../model/painting { Place, Stroke }

pub var stroke: Stroke? = none
var is_dragged = false

// A drag is soon over, but the keys can hold a stroke open for any length of time.
pub live is_held_by_keys = @stroke is not none and not @is_dragged

pub fn begin(stroke: Stroke, is_dragged: Bool) {
  @stroke = stroke
  @is_dragged = is_dragged
}

pub fn extend(place: Place) {
  if edit @stroke is some(stroke) { stroke.path.push(place) }
}

pub fn discard() { @stroke = none }
