// Draws what's around the tower.
import ../model/conditions { Wind }
import ../model/tower { level_count }
import ./geometry { frame_left, y_of }

// The ground runs on past the frame, to fill whatever box the drawing is in.
pub view Ground() {
  <rect class="earth" x="-2000" width="4300" height="400"/>
  <path class="turf" d="M-2000,1H2300"/>
}

pub view HeightScale() {
  <g class="scale" transform="translate({frame_left + 8.0} 0)">
    <path d="M0,0V{y_of(level_count)}"/>
    for metres in 4..=level_count / 2 by 4 {
      <path d="M0,{y_of(metres * 2)}h4"/>
      <text x="7" y={y_of(metres * 2) + 3.0}>"{metres} m"</text>
    }
  </g>

  // Someone 1.7 m tall gives the eye a size to go by.
  <g class="person" transform="translate(-22 0)">
    <circle cy="-31" r="3"/>
    <path d="M-3,-27h6q2,0 2,3v10h-2v14h-2.5v-13h-1v13h-2.5v-14h-2v-10q0,-3 2,-3z"/>
  </g>
}

// Arrows blow in from the windward side, and grow with the wind.
pub view Breeze(wind: Wind) {
  if wind == 0 { return }

  length = 8.0 + F64(wind.abs()) / 5.0

  <g class="breeze" transform={if wind < 0 { "matrix(-1 0 0 1 310 0)" } else { "" }}>
    for row in 0..6 {
      <path d="M{-28 + row % 2 * 8},{-60 - row * 80}h{length}m-5,-3l5,3l-5,3"/>
    }
  </g>
}
