// The sliders for the lean and the wind. Each one's track shows what the tower can take.
import ../model/conditions { max_lean, max_wind }
import ../model/tolerance { Range, Tolerance }
import ../state/desk
import ../wording/quantities { lean_range, lean_text, wind_name, wind_range, wind_text }

pub view Weather() {
  (lean, wind) = (desk.conditions.lean, desk.conditions.wind)

  <section aria-label="Lean and wind">
    <Slider
      label="Lean"
      shown={lean_text(lean)}
      aside="{lean.abs()} mm in each metre"
      setting={lean}
      limit={max_lean}
      tolerance={desk.assessed.leans}
      on.slide={desk.slide(:lean, value)}
    >
      if desk.assessed.leans is some(leans) { "Stays closed: {lean_range(leans.closed)}" }
    </Slider>
    <Slider
      label="Wind"
      shown={wind_text(wind)}
      aside={wind_name(wind.abs())}
      setting={wind}
      limit={max_wind}
      tolerance={desk.assessed.winds}
      on.slide={desk.slide(:wind, value)}
    >
      if desk.assessed.winds is some(winds) { "Stays closed: {wind_range(winds.closed)}" }
    </Slider>
  </section>
}

view Slider(
  label: Str,
  shown: Str,
  aside: Str,
  setting: Int,
  limit: Int,
  tolerance: Tolerance?,
  children: view(),
  on.slide: Int,
) {
  <div class="slider">
    <p class="heading"><b>{label}</b><span class="shown">{shown}</span><small>{aside}</small></p>
    <div class="track">
      <svg
        viewBox="{F64(-limit) - 0.5} 0 {2 * limit + 1} 1"
        preserveAspectRatio="none"
        aria-hidden="true"
      >
        if tolerance is some(known) {
          <Band class="outside" range={Range { from: -limit, to: limit }}/>
          if known.on_stone is some(range) { <Band class="opening" range={range}/> }
          if known.closed is some(range) { <Band class="closed" range={range}/> }
        }
      </svg>
      <input
        type="range"
        aria-label={label}
        aria-valuetext={shown}
        min={-limit}
        max={limit}
        value={setting}
        on.input={on.slide(value.clamp(-limit, limit))}
      />
    </div>
    <p class="limits">children()</p>
  </div>
}

view Band(range: Range, ...rect) {
  <rect ... x={F64(range.from) - 0.5} width={range.to - range.from + 1} height="1"/>
}
