// Explains the drawing, and owns up to what the model leaves out.
import ../model/tower { Material }

pub view About() {
  <section class="chapter">
    <hgroup>
      <h2>"What the engineer is looking at"</h2>
      <p>
        "This is a simplified model for understanding a report. It can't tell you that a real tower is safe."
      </p>
    </hgroup>
    <div class="notes">
      <div>
        <h3>"The line of force"</h3>
        <p>
          "At each joint, the weight of everything above and the push of the wind add up to one force. "
          "The line of dots joins the places where it crosses. It can cross a doorway, since the stone on each side shares it."
        </p>
        <p>
          "Pieces that stand apart, such as two pinnacles, can't help each other. Each is also checked alone, and has a hollow dot."
        </p>
      </div>
      <div>
        <h3>"The core, and the edge"</h3>
        <p>
          "Mortar can push but hardly pull. While the force stays in the core, the whole joint is pressed shut. "
          "In a solid wall, that's the middle third."
        </p>
        <p>
          "Outside the core, the far side starts to open and the near side is pressed harder. "
          "Outside the last of the stone, nothing can hold the force, and what's above tips."
        </p>
      </div>
      <div>
        <h3>"Why decay matters"</h3>
        <p>
          "Soft masonry gives way and leaves its load to what's stiffer. So decay on one side moves the core to the other, though the force has hardly moved."
        </p>
        <ul>
          for material in Material.all if material != :opening {
            <li>
              <b>{material.label}</b>
              ": {material.weight} kg a cell, stiffness {material.stiffness}, crushes at {Int(material.strength).with_commas()} kPa"
            </li>
          }
        </ul>
      </div>
      <div>
        <h3>"What's left out"</h3>
        <p>
          "The drawing stands for a slice 1 m deep, in cells of half a metre, so a real tower weighs several times as much. "
          "Give the slice only its share of the bells."
        </p>
        <p>
          "The ground is firm, the wind is steady and the bells hang still. "
          "Nothing slides, arches don't spread, and an overhang or a lintel never snaps, however thin. "
          "One that reaches more than 2 m is hatched, as a caution."
        </p>
      </div>
    </div>
  </section>
}
