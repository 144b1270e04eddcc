// Sets the tower as found and its repairs side by side.
import icons { Icon }
import ../drawing/thumbnail { Thumbnail }
import ../model/conditions { Conditions }
import ../model/tower { Tower }
import ../model/work { work_for }
import ../state/assessment { assessment }
import ../state/desk
import ../wording/quantities {
  lean_range, lean_text, percent, percent_or_dash, tonnes, wind_range, wind_text,
}
import ../wording/sentences { work_text }
import ./verdict { Cautions, Headline }

pub view Comparison() {
  conditions = desk.conditions

  <section class="chapter">
    <hgroup>
      <h2>"Compare the repairs"</h2>
      <p>
        "Each has the same depth ({desk.depth} m), lean ({lean_text(conditions.lean)}) and wind ({wind_text(conditions.wind)})."
      </p>
    </hgroup>
    <div class="designs">
      for index, design in desk.designs key index {
        <DesignCard index={index} name={design.name} tower={design.tower} conditions={conditions}/>
      }
      if desk.designs.size == 1 {
        <div class="invitation">
          <p>
            "Try a buttress, new stone or lighter bells. A repair is painted over the tower as found, and leaves that as it is."
          </p>
          <button
            on.click={
              desk.add_repair()
              go_to_drawing()
            }
          >
            <Icon name={icons.plus}/>"Paint a repair"
          </button>
        </div>
      }
    </div>
  </section>
}

fn go_to_drawing() { Window.scroll_to("workbench") }

view DesignCard(index: Int, name: Str, tower: Tower, conditions: Conditions) {
  live assessed = assessment(tower, desk.depth, conditions)
  live work = work_for(desk.found, tower)

  <article class="design" class.chosen={index == desk.study.shown}>
    <div class="picture">
      <Thumbnail
        class="thumbnail"
        tower={tower}
        found={desk.found}
        lean={conditions.lean}
        assessed={@assessed}
      />
    </div>
    <header>
      <h3>{name}</h3>
      <button
        class="ghost small"
        aria-label="Show {name}"
        on.click={
          desk.show_design(index)
          go_to_drawing()
        }
      >
        "Show"
      </button>
    </header>
    <p class="outcome"><Headline assessed={@assessed}/></p>
    <Cautions assessed={@assessed}/>
    <dl>
      <Results assessed={@assessed}/>
      if index > 0 {
        <div class="long"><dt>"Work"</dt><dd>{work_text(@work, desk.depth)}</dd></div>
      }
    </dl>
  </article>
}

view Results(assessed: assessment) {
  findings = assessed.findings else return
  core_used = findings.readings.map(reading => reading.core_used()).max() else 0.0

  <div><dt>"Load at the base"</dt><dd>{tonnes(findings.base().joint.whole.load.weight)}</dd></div>
  <div><dt>"Most core used"</dt><dd>{percent(core_used)}</dd></div>
  <div>
    <dt>"Most strength used"</dt>
    <dd>{percent_or_dash(findings.strength_used())}</dd>
  </div>
  <div class="long">
    <dt>"Stays closed, leaning"</dt>
    <dd>{lean_range(assessed.leans?.closed)}</dd>
  </div>
  <div class="long">
    <dt>"Stays closed, in wind"</dt>
    <dd>{wind_range(assessed.winds?.closed)}</dd>
  </div>
}
