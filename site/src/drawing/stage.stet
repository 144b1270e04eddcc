// The large drawing.
import ../model/findings { Findings }
import ../state/desk
import ./forces { Core, FlaggedJoints, ThrustLine }
import ./geometry { frame_height, frame_left, frame_top, frame_width, lean_transform }
import ./masonry { Bells, Masonry }
import ./setting { Breeze, Ground, HeightScale }

pub view Stage() {
  lean = desk.conditions.lean

  <div class="stage">
    <svg
      id="drawing"
      viewBox="{frame_left} {frame_top} {frame_width} {frame_height}"
      role="img"
      aria-label="The tower in section"
    >
      <Breeze wind={desk.conditions.wind}/>
      <Ground/>
      <HeightScale/>
      <g class="leaning" transform={lean_transform(lean)}><Masonry tower={desk.tower}/></g>
      <Bells tower={desk.tower} lean={lean}/>
      if desk.findings is some(findings) {
        <g transform={lean_transform(lean)}>
          <Core findings={findings}/>
          <FlaggedJoints findings={findings}/>
          <ThrustLine findings={findings}/>
        </g>
      }
    </svg>
  </div>
}
