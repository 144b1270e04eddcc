# Reviews

## 2027-01-09, at 4394f97

One bug was found, and there are four questions for the owner.

### What was tried

All of it was on the built page, in Chromium. It was right except as listed below.

- About 200 generated towers, each in three leans and winds, against a separate model written from README.md. That compared the headline, the wind's caution, the line about silent bells, the card, each joint's load, state and strength used, and the ends of the green ranges. Also a force 0.001 mm from the stone's edge.
- A half-typed weight or depth followed by a stroke, a bell tool, All bells, Take down or Undo. Refused weights, odd names, a double click on Take down, and a repair's bell through corrections, reloads and a file.
- Two tabs, a stroke left open, Back after another tab's change, full storage, and files that were empty, cut short, doubled or began with a byte order mark.
- Five designs of 1,344 ringing bells, which load in under a second. The sliders' places and the pointer's aim in windows from 320 px wide up, and the layout for printing.

### Bug: "With the bells silent" can depend on the wind's help without saying so

**Input.** Paint a pier of sound stone, 2 cells wide, 20 high and 1 m deep. Put a bell of 500 kg on the right cell of its top course, and ring it full circle. Lean it 100 mm in each metre to the right, in 180 km/h from the right.

**What the page did.** It said "It would tip over" and "With the bells silent, every joint stays closed.", with no caution. A committee would conclude that it only has to stop ringing. But press Fixed, and "Every joint stays closed" comes with "The wind is holding something up. In still air it would tip over."

An example does it too. Start from Ring of four, and lean it 70 mm in each metre to the right, in 100 km/h from the right. The verdict and the As found card say "16 joints would start to open" and "With the bells silent, every joint stays closed.", with no caution. Press Fixed, and the page adds that in still air 1 joint would start to open.

**The right answer.** The line's headline is the one that its ticket asks for. But the page should also say that the wind is holding up the silent tower, as it does once the bells are fixed. README.md says that a design with a worse kind of verdict in still air is cautioned, and the owner's rule was "The page never shows a verdict that depends on the wind's help without saying so" (TICKET.md at 172d6c5). The line's own ticket neither repeats that rule nor withdraws it.

### For the owner to decide

Each of these follows the model as README.md gives it, and could still hurt someone. The last two have been accepted before.

1. **Should one weak cell be able to tie two pieces together?** A wall 5 cells wide and 20 high has a post 1 cell wide and 20 high standing one empty cell to its right. Both are sound stone, and lean 60 mm in each metre to the right, in still air. "It would tip over." Paint one cell of weak mortar in the gap, in the top course. Now "Every joint stays closed", in every wind tried, with no caution. That cell would have to pull on the post, though the page says that mortar can hardly pull. So this looks like a cure for 0.25 m³ of work, and neither the page nor README.md says that a tie's strength isn't checked.
2. **Should ringing that could slide a joint get a caution?** A wall of sound stone, 9 cells wide, 10 high and 1 m deep, has a bourdon rung full circle on the middle of its top course. The inspector shows a push of 8.00 t on that course's joint, which carries 9.40 t. With 14 cells and a bell of 10,000 kg, it's 20.00 t on 18.40 t. Both get "Every joint stays closed". Sliding is left out, but only the notes at the foot of the page say so.
3. **Steps escape the caution about overhangs.** On a post 3 cells wide and 4 high, centre courses of weak mortar that are 11, 19 and 27 cells long. They reach 6 m to each side, and get "Every joint stays closed", with no caution. Nor is there one for 2 m of weak mortar with a bourdon on its end.
4. **A killed browser loses the latest change.** A depth that was entered just before the kill was back at its old value afterwards, and the page said nothing.

## 2027-01-09, a second review, at 29c5da7

Two more bugs were found, and there are three more questions for the owner. The bug above is still there.

### What was tried

All of it was on the release build, in Chromium, and where the first review didn't look. It was right except as listed below.

- 145 generated towers, with 3,008 joints, against a separate model. That compared the table's widths, forces and shares, each cell's pressure colour, the number of crush marks, the choice of the worst joint, piece and position, and the inspector's figures.
- 24 random sessions, of about 1,500 steps in all, of painting on a leaning tower, bells, repairs, Undo, Redo and reloads. After each step, the downloaded designs and each repair's work were compared with a model. That model took the first bug's case from the code, so that case was tried by hand.
- Shortcuts and the mouse's wheel in each kind of field, shortcuts after the focused button has gone, held keys, double clicks, and half-typed names and weights on a touch screen.
- Blocked storage, a saved study that was cut short, and a reload in the middle of a slider's drag.
- Sorting the table, the gauge's aim in seven sizes of window, a list of 56 bells, and dark and forced colours. With five designs of 14 separate ringing posts, a slider's step takes under half a second.

### Bug: a repair whose bell is reweighed twice can stop following the ringing, and look like a cure

**Input.**

1. Start from Ring of four, and set All bells to Fixed.
2. Add a repair, and in it give bell 2 a weight of 1,900 kg.
3. As found, take down bell 2.
4. In the repair, correct that bell's weight to 1,800 kg.
5. As found, hang a tenor where bell 2 was, give it 1,960 kg, and set All bells to Full circle.

**What the page did.** The repair's bell 2 stayed Fixed, while its other three rang. Its card said "Every joint stays closed", against 5 joints as found, and gave its work as "1 bell hung, 1 bell taken down". So a bell that's 160 kg lighter seems to cure the tower.

**The right answer.** The bell rings full circle, and "5 joints would start to open". The page says just that if step 4 comes before step 3. The repair has only ever changed the weight, and README.md says that such a bell rings as it did "until a bell returns for it to follow". The claim about painting a repair permits this, since it takes the bell for one that the repair added.

### Bug: Ctrl+Z in a field puts the old figure back, and leaves the new verdict

**Input.** Start from Ring of four. Type a depth of 5 and press Enter, and then press Ctrl+Z.

**What the page did.** The field went back to 3 m, but the verdict stayed "Every joint stays closed", which is for 5 m. Nothing warned of it, and it lasted until the field was left. A reload then gave 5 m, and so did pressing the Undo button. A bell's weight does the same: change bell 2 to 500 kg, and after Ctrl+Z it shows 1,960 kg with "1 joint would start to open".

**The right answer.** At 3 m, or with 1,960 kg, "5 joints would start to open". Keys gives Ctrl+Z as Undo, and README.md says that each change of a weight or the depth is one step to undo. The change had been entered, and seems to have been undone, so the figure and the verdict should agree.

### For the owner to decide

1. **Should a card follow a stroke that the keyboard has left open?** On Plain pier, rub out the second course by the keys, and leave out the Space that ends the stroke. The verdict says "Not connected to the ground". Press Page Down, and that design's card still has the whole pier, "Every joint stays closed" and all its figures. A test expects a card to wait for the end of a drag. But this stroke can stay open for any time, a reload keeps it, and README.md says that no result is given while stone is loose.
2. **Should Undo's limit be told, or a held key be one step?** Undo keeps 200 steps, which neither the page nor README.md says. Delete Buttress from St Aldhelm's, which asks no question. Then hold the up arrow in a bell's weight, from 1,500 to 1,710 kg. Each kilogram is a step, so Undo stops at 1,510 kg, and the repair can't be brought back.
3. **Should a decimal comma be refused?** Chromium in English drops the comma as it's typed. So on Ring of four, a depth of "0,5" is taken as 5 m and gets "Every joint stays closed", and a weight of "762,5" is taken as 7,625 kg. The field shows what was taken, but the page doesn't give its limits, as it does for 0.5.
