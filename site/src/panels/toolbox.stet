// The tools to paint with.
import icons { Icon }
import ./designs { RepairControls }
import ../wording/quantities { tonnes }
import ../drawing/masonry { BellShape }
import ../model/painting { Shape }
import ../model/tower { BellSize, Material }
import ../state/desk
import ../state/hand { Tool }
import ../state/history

pub view Toolbox() {
  <section class="toolbox" aria-label="Tools">
    <ToolButton tool={:inspect} label="Inspect" note="Look at one joint">
      <Icon name={icons.search}/>
    </ToolButton>
    <div class="tools" role="group" aria-label="Materials">
      <h2>"Paint"</h2>
      for material in Material.all {
        <ToolButton tool={:paint(material)} label={material.label} note={note_on(material)}>
          <svg viewBox="0 0 20 20">
            <rect class="swatch {material.name}" width="20" height="20" rx="3"/>
          </svg>
        </ToolButton>
      }
    </div>
    <Shapes/>
    <div class="tools" role="group" aria-label="Bells">
      <h2>"Hang a bell"</h2>
      for size in BellSize.all {
        <ToolButton tool={:hang(size)} label={size.label} note={tonnes(size.weight)}>
          <svg viewBox="-11 0 22 23" style.width="{(size.bell().diameter() + 600) / 24}%">
            <BellShape/>
          </svg>
        </ToolButton>
      }
    </div>
    <div class="steps">
      <button class="ghost small" disabled={not history.can_undo} on.click={desk.undo_step()}>
        <Icon name={icons.undo_2}/>"Undo"
      </button>
      <button class="ghost small" disabled={not history.can_redo} on.click={desk.redo_step()}>
        <Icon name={icons.redo_2}/>"Redo"
      </button>
    </div>
    <RepairControls/>
  </section>
}

view ToolButton(tool: Tool, label: Str, note: Str, children: view()) {
  <button
    class="plain tool"
    aria-label={label}
    aria-pressed={hand.tool == tool}
    on.click={hand.pick_tool(tool)}
  >
    <span class="picture" aria-hidden="true">children()</span>
    <span>{label}<small>{note}</small></span>
  </button>
}

table note_on(material: Material) -> Str {
  :stone   => "Stiff and strong"
  :rubble  => "Softer and weaker"
  :mortar  => "Bears very little"
  :opening => "Rubs masonry out"
}

view Shapes() {
  <div class="shapes" role="group" aria-label="Shape of the paint">
    for shape in Shape.all {
      is_chosen = hand.tool is :paint(_) and hand.shape == shape
      <button class="plain" aria-pressed={is_chosen} on.click={hand.pick_shape(shape)}>
        match shape {
          :pen => <Icon name={icons.pencil}/>
          :brush => <Icon name={icons.paintbrush}/>
          :block => <Icon name={icons.square}/>
          :fill => <Icon name={icons.paint_bucket}/>
        }
        {shape.label}
      </button>
    }
  </div>
}
