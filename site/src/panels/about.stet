// Explains the drawing, and owns up to what the model leaves out.
import ../model/tower { Material }

pub view About() {
  <section class="chapter">
    <hgroup>
      <h2>"What the engineer is looking at"</h2>
      <p>
        "This is a simplified model for understanding a report. It can't tell you that a real tower is safe."
      </p>
    </hgroup>
    <div class="notes">
      <div>
        <h3>"The line of force"</h3>
        <p>
          "At each joint, the weight of everything above and the push of the wind add up to one force. "
          "The line of dots joins the places where it crosses. It can cross a doorway, since the stone on each side shares it."
        </p>
        <p>
          "Pieces that stand apart, such as two pinnacles, can't help each other. Each is also checked alone, and has a hollow dot."
        </p>
      </div>
      <div>
        <h3>"The core, and the edge"</h3>
        <p>
          "Mortar can push but hardly pull. While the force stays in the core, the whole joint is pressed shut. "
          "In a solid wall, that's the middle third."
        </p>
        <p>
          "Outside the core, the far side starts to open and the near side is pressed harder. "
          "Outside the last of the stone, nothing can hold the force, and what's above tips."
        </p>
      </div>
      <div>
        <h3>"Why decay matters"</h3>
        <p>
          "Soft masonry gives way and leaves its load to what's stiffer. So decay on one side moves the core to the other, though the force has hardly moved."
        </p>
        <ul>
          for material in Material.all if material != :opening {
            <li>
              <b>{material.label}</b>
              ": {material.weight} kg a cell for each metre of depth, stiffness {material.stiffness}, crushes at {Int(material.strength).with_commas()} kPa"
            </li>
          }
        </ul>
      </div>
      <div>
        <h3>"Ringing"</h3>
        <p>
          "A swung bell pushes sideways with half its weight, and one that's rung full circle with twice its weight. "
          "It pushes where it hangs, and only on its own piece. High in a tower, that can do more than a storm."
        </p>
        <p>
          "Each joint is judged at rest, with all bells pushing right and with all pushing left, and takes the worst of the three. "
          "The line of dots is the force at rest, and the band around it is what the force sweeps."
        </p>
        <p>
          "If a ringing design would open, crush or tip, a line under its verdict and on its card says how it would stand “with the bells silent”. "
          "That's with every bell fixed, and still hanging at its full weight. It changes nothing in your study. "
          "If the wind is holding that silent tower up, the line says how it would stand in still air too."
        </p>
      </div>
      <div>
        <h3>"Depth"</h3>
        <p>
          "A cell is half a metre square, and runs the tower's whole depth from front to back. "
          "The masonry's weight, the wind's push, the bearing and the work all multiply by that depth."
        </p>
        <p>
          "The bells don't, so give each its full weight. The deeper the tower, the less their ringing moves the force."
        </p>
      </div>
      <div>
        <h3>"What's left out"</h3>
        <p>
          "All bells swing together, in the plane of the drawing. Resonance and a swing's downward pull are left out. "
          "An opening runs through the whole depth, so no front or back wall closes it."
        </p>
        <p>
          "The ground is firm and the wind is steady. "
          "Nothing slides, arches don't spread, and an overhang or a lintel never snaps, however thin. "
          "One that reaches more than 2 m is hatched, as a caution."
        </p>
        <p>
          "Whatever is joined is taken as one firm piece, and no tie's strength is checked, even in sound stone. "
          "Rubble or weak mortar that bridges a gap is marked, as a caution."
        </p>
      </div>
    </div>
  </section>
}
