# Reviews

## 2027-01-09, at 4394f97

One bug was found, and there are four questions for the owner.

### What was tried

All of it was on the built page, in Chromium. It was right except as listed below.

- About 200 generated towers, each in three leans and winds, against a separate model written from README.md. That compared the headline, the wind's caution, the line about silent bells, the card, each joint's load, state and strength used, and the ends of the green ranges. Also a force 0.001 mm from the stone's edge.
- A half-typed weight or depth followed by a stroke, a bell tool, All bells, Take down or Undo. Refused weights, odd names, a double click on Take down, and a repair's bell through corrections, reloads and a file.
- Two tabs, a stroke left open, Back after another tab's change, full storage, and files that were empty, cut short, doubled or began with a byte order mark.
- Five designs of 1,344 ringing bells, which load in under a second. The sliders' places and the pointer's aim in windows from 320 px wide up, and the layout for printing.

### Bug: "With the bells silent" can depend on the wind's help without saying so

**Input.** Paint a pier of sound stone, 2 cells wide, 20 high and 1 m deep. Put a bell of 500 kg on the right cell of its top course, and ring it full circle. Lean it 100 mm in each metre to the right, in 180 km/h from the right.

**What the page did.** It said "It would tip over" and "With the bells silent, every joint stays closed.", with no caution. A committee would conclude that it only has to stop ringing. But press Fixed, and "Every joint stays closed" comes with "The wind is holding something up. In still air it would tip over."

An example does it too. Start from Ring of four, and lean it 70 mm in each metre to the right, in 100 km/h from the right. The verdict and the As found card say "16 joints would start to open" and "With the bells silent, every joint stays closed.", with no caution. Press Fixed, and the page adds that in still air 1 joint would start to open.

**The right answer.** The line's headline is the one that its ticket asks for. But the page should also say that the wind is holding up the silent tower, as it does once the bells are fixed. README.md says that a design with a worse kind of verdict in still air is cautioned, and the owner's rule was "The page never shows a verdict that depends on the wind's help without saying so" (TICKET.md at 172d6c5). The line's own ticket neither repeats that rule nor withdraws it.

### For the owner to decide

Each of these follows the model as README.md gives it, and could still hurt someone. The last two have been accepted before.

1. **Should one weak cell be able to tie two pieces together?** A wall 5 cells wide and 20 high has a post 1 cell wide and 20 high standing one empty cell to its right. Both are sound stone, and lean 60 mm in each metre to the right, in still air. "It would tip over." Paint one cell of weak mortar in the gap, in the top course. Now "Every joint stays closed", in every wind tried, with no caution. That cell would have to pull on the post, though the page says that mortar can hardly pull. So this looks like a cure for 0.25 m³ of work, and neither the page nor README.md says that a tie's strength isn't checked.
2. **Should ringing that could slide a joint get a caution?** A wall of sound stone, 9 cells wide, 10 high and 1 m deep, has a bourdon rung full circle on the middle of its top course. The inspector shows a push of 8.00 t on that course's joint, which carries 9.40 t. With 14 cells and a bell of 10,000 kg, it's 20.00 t on 18.40 t. Both get "Every joint stays closed". Sliding is left out, but only the notes at the foot of the page say so.
3. **Steps escape the caution about overhangs.** On a post 3 cells wide and 4 high, centre courses of weak mortar that are 11, 19 and 27 cells long. They reach 6 m to each side, and get "Every joint stays closed", with no caution. Nor is there one for 2 m of weak mortar with a bourdon on its end.
4. **A killed browser loses the latest change.** A depth that was entered just before the kill was back at its old value afterwards, and the page said nothing.
