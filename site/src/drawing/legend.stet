// Says what the drawing's marks mean, and switches between its two colourings.
import ../model/tower { Way }
import ./heat { Band, unpressed_color }
import ./masonry { BellShape, Swing }

pub table Colouring | label: Str {
  materials         | "Materials"
  pressure          | "Pressure"
}

pub view Legend(edit colouring: Colouring, is_repair: Bool, is_ringing: Bool) {
  <div class="legend">
    <div class="segmented" role="group" aria-label="Colour the tower by">
      for choice in Colouring.all {
        <button class="small" aria-pressed={@colouring == choice} on.click={@colouring = choice}>
          {choice.label}
        </button>
      }
    </div>
    <ul>
      <li><i class="line"></i>"Force"</li>
      if @colouring == :materials { <li><i class="band"></i>"Core"</li> }
      <li><i class="mark opening"></i>"Opens"</li>
      <li><i class="mark outside"></i>"Tips"</li>
      <li><b class="crushing">"×"</b>"Crushes"</li>
      <li><i class="hatched"></i>"Overhangs"</li>
      <li>
        <svg class="tied" viewBox="0 0 10 10" aria-hidden="true">
          <rect width="10" height="10"/>
        </svg>
        "Bridges a gap"
      </li>
      if is_ringing {
        <li><i class="swept"></i>"Sweep"</li>
        for way in Way.all if way != :fixed {
          <li>
            <svg viewBox="-16 -3 32 32" aria-hidden="true"><Swing way={way}/><BellShape/></svg>
            {way.label}
          </li>
        }
      }
      if is_repair {
        if @colouring == :materials { <li><i class="changed"></i>"Repair"</li> }
        <li class="wide-only"><i class="before"></i>"As found"</li>
      }
    </ul>
    if @colouring == :pressure {
      <ul class="bands" aria-label="Pressure in kilopascals">
        <li><i style.background-color={unpressed_color}></i>"none"</li>
        for band in Band.all {
          <li>
            <i style.background-color={band.color}></i>
            if band == :extreme { "more" } else { "≤ {band.up_to}" }
          </li>
        }
        <li>"kPa"</li>
      </ul>
    }
  </div>
}
