// A small drawing of one design.
import ../model/conditions { Lean }
import ../model/findings { Findings }
import ../model/tower { Spot, Tower }
import ./forces { FlaggedJoints, ThrustLine }
import ./geometry { frame_height, frame_left, frame_top, frame_width, lean_transform }
import ./masonry { Bells, Bridges, Changes, Masonry, Overhangs }
import ./setting { Ground }

pub view Thumbnail(
  tower: Tower,
  found: Tower,
  lean: Lean,
  findings: Findings?,
  overhangs: [Spot],
  bridges: [Spot],
  ...svg,
) {
  <svg ... viewBox="{frame_left} {frame_top} {frame_width} {frame_height}" aria-hidden="true">
    <Ground/>
    <g transform={lean_transform(lean)}>
      <Masonry tower={tower}><Changes found={found} repair={tower}/></Masonry>
      if findings is not none { <Overhangs spots={overhangs}/><Bridges spots={bridges}/> }
    </g>
    <Bells tower={tower} lean={lean}/>
    if findings is some(known) {
      <g transform={lean_transform(lean)}>
        <FlaggedJoints findings={known}/><ThrustLine findings={known}/>
      </g>
    }
  </svg>
}
