// A small drawing of one design.
import ../model/conditions { Lean }
import ../model/tower { Tower }
import ../state/assessment { assessment }
import ./forces { FlaggedJoints, ThrustLine }
import ./geometry { frame_height, frame_left, frame_top, frame_width, lean_transform }
import ./masonry { Bells, Changes, MarkedCells, Masonry }
import ./setting { Ground }

pub view Thumbnail(tower: Tower, found: Tower, lean: Lean, assessed: assessment, ...svg) {
  <svg ... viewBox="{frame_left} {frame_top} {frame_width} {frame_height}" aria-hidden="true">
    <Ground/>
    <g transform={lean_transform(lean)}>
      <Masonry tower={tower}><Changes found={found} repair={tower}/></Masonry>
      <MarkedCells marks={assessed.marks}/>
    </g>
    <Bells tower={tower} lean={lean}/>
    if assessed.findings is some(findings) {
      <g transform={lean_transform(lean)}>
        <FlaggedJoints findings={findings}/><ThrustLine findings={findings}/>
      </g>
    }
  </svg>
}
