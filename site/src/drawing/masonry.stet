// Draws what has been painted.
import ../model/conditions { Lean }
import ../model/tower { Material, Tower, Way }
import ../model/work { changed_spots }
import ../state/assessment { Marks }
import ./geometry { cell, cover, outline, shift_at, units, x_of, y_of }

// The page draws these once, and every drawing's materials refer to them.
pub view Textures() {
  <svg class="textures" aria-hidden="true">
    <defs>
      <pattern id="stone" width="40" height="20" patternUnits="userSpaceOnUse">
        <rect width="40" height="20" fill="#e2cda2"/>
        <path d="M0,0h20v10h-20z" fill="#dcc496"/>
        <path d="M10,10h20v10h-20z" fill="#e9d7b1"/>
        <path
          d="M0,0H40M0,10H40M0,20H40M0,0v10M20,0v10M40,0v10M10,10v10M30,10v10"
          stroke="#a88f62"
          stroke-width="0.5"
        />
      </pattern>
      <pattern id="rubble" width="20" height="20" patternUnits="userSpaceOnUse">
        <rect width="20" height="20" fill="#a39c8f"/>
        <g fill="#c2bcb0" stroke="#7f786c" stroke-width="0.4" stroke-linejoin="round">
          <path d="M1,2l5,-1.2l2.5,3l-2,3l-5,-.6zM10,1l4,.4l1,3.6l-4.5,.8zM9,8l5,-.8l3,2.8l-2,3l-5.5,-.8z"/>
          <path
            d="M1,9l4.5,-.4l2,3l-3,2.4l-3.7,-1.4zM3,16l5,-2l3,2.5l-2,2.8l-5,-.3z"
            fill="#b5ad9d"
          />
          <path d="M13,15l5,-1l1.4,3.6l-5,1.6zM16.5,2l2.8,1l-.3,4.6l-2.6,-1.4z" fill="#ccc7bd"/>
        </g>
      </pattern>
      <pattern id="mortar" width="20" height="20" patternUnits="userSpaceOnUse">
        <rect width="20" height="20" fill="#c28a68"/>
        <path
          d="M0,0H20M0,10H20M0,20H20M5,0v10M15,10v10"
          stroke="#7d4a30"
          stroke-width="1.3"
          stroke-dasharray="2.5 1.5 1 2"
        />
        <path
          d="M10,3h.1M15,6h.1M2,6h.1M4,14h.1M9,16h.1M18,15h.1"
          stroke="#8d583c"
          stroke-width="1.2"
          stroke-linecap="round"
        />
      </pattern>
      <pattern id="hatch" width="5" height="5" patternUnits="userSpaceOnUse">
        <path d="M-1,1l2,-2M0,5l5,-5M4,6l2,-2" stroke="#1c1917" stroke-width="1.1"/>
      </pattern>
      <pattern id="tie" width="10" height="10" patternUnits="userSpaceOnUse">
        <path d="M2.5,3v4M2.5,5h5M7.5,3v4" stroke="#fff" stroke-width="2.4" stroke-linecap="round"/>
        <path d="M2.5,3v4M2.5,5h5M7.5,3v4" stroke="#1c1917" stroke-width="1.1"/>
      </pattern>
      <pattern id="grid" width="10" height="10" patternUnits="userSpaceOnUse">
        <path d="M0,0H10V10H0z" fill="none" stroke="#7c8a99" stroke-width="0.8"/>
      </pattern>
    </defs>
  </svg>
}

// This goes inside the group that leans. Its children are drawn over the cells, and under the edge.
pub view Masonry(tower: Tower, children: view()) {
  for material in Material.all if material != :opening {
    <path
      class="masonry {material.name}"
      d={cover(tower.spots_where(it => it.material == material))}
    />
  }
  children()
  <path class="edge" d={outline(tower.spots_where(it => it.is_masonry()))}/>
}

// Outlines what a repair has changed.
pub view Changes(found: Tower, repair: Tower) {
  spots = changed_spots(found, repair)

  <path class="changed" d={cover(spots)}/>
  <path class="changed-edge" d={outline(spots)}/>
}

// A cell that overhangs is hatched, and one that bridges a gap has a tie drawn on it. Both leave
// the material or the pressure to be seen.
pub view MarkedCells(marks: Marks?) {
  Marks { overhangs, bridges } = marks else return

  <path class="overhang" d={cover(overhangs)}/>
  <path class="bridge" d={cover(bridges)}/>
}

// Bells hang plumb, so this goes outside the group that leans.
pub view Bells(tower: Tower, lean: Lean, are_numbered: Bool = false) {
  for index, hook in tower.hooks() key hook {
    bell = tower.at(hook).bell else continue
    y = y_of(hook.level)
    x = x_of(hook.column) + cell / 2.0 + shift_at(y, lean)
    <g
      class="bell {bell.way.name}"
      transform="translate({x} {y}) scale({units(F64(bell.diameter())) / 20.0})"
    >
      <Swing way={bell.way}/><BellShape/>
    </g>
    if are_numbered {
      <text class="bell-number" x={x} y={y + 0.65 * units(F64(bell.diameter())) + 3.0}>
        "{index + 1}"
      </text>
    }
  }
}

// An arc under a bell that's swung, and a ring round one that goes full circle.
pub view Swing(way: Way) {
  path = match way {
    :fixed => return
    :swung => "M-12,21.5Q0,29.5 12,21.5M-10.6,25.5L-12,21.5H-7.8M10.6,25.5L12,21.5H7.8"
    :full_circle => "M-7,0A14,14 0 1 0 7,0M8.4,4.2L7,0L11.4,-0.2M-8.4,4.2L-7,0L-11.4,-0.2"
  }

  <path class="swing-halo" d={path}/>
  <path class="swing" d={path}/>
}

// A bell that's 20 units wide, and hangs from the origin.
pub view BellShape() {
  <circle class="clapper" cy="21" r="1.7"/>
  <path
    class="bronze"
    d="M0,3.5C-4.5,3.5 -5.5,6 -5.8,10C-6.1,15 -7.5,17 -10,20H10C7.5,17 6.1,15 5.8,10C5.5,6 4.5,3.5 0,3.5z"
  />
  <path class="shine" d="M-2.8,7C-3.5,10 -3.3,14 -5,17"/>
  <rect class="headstock" x="-5" width="10" height="3.5" rx="0.8"/>
}
