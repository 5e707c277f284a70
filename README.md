# The Click in the Clockwork

A repair game for the terminal. People bring wind-up drummers that stumble every so often. You have a diagram of the gears and their tooth counts, but the case hides most of them. Crank forward and back, mark the clicks, and work out which teeth could make that rhythm, because you may open only a few covers.

    stet build
    tmp/main                     # seven jobs that get harder, and then walk-ins
    tmp/main --job 5 --seed 42   # begin at job 5, with the same toys every time

It needs a terminal of at least 80 × 24 that shows Unicode.

| Key | What it does |
|-|-|
| ← → | Crank one step back or forward |
| f, b | Wind forward or back until he stumbles |
| Space or m | Mark the last click on the tape |
| ↑ ↓, Tab, or A to K | Choose a gear |
| digits, Backspace | Pencil in that gear's steps per turn, or rub them out |
| e | Ask Edda to do that sum |
| o, r | Open the gear's cover, replace the gear |
| n | Take the next toy, once this job is over |
| ?, q | Help, quit |

Gear A moves one tooth for each step. Gears in mesh (`><`) pass teeth at the same rate and turn opposite ways, and gears on one shaft (`══`) turn together. A toy has one fault:

- A **chipped** tooth clicks in every mesh that it passes through.
- A **bent** tooth does too, but only while its gear turns clockwise.
- Two **worn** teeth, on gears in mesh, click only when they meet.

Say that he clicks every 48 steps, both ways. No gear takes 48 steps for a turn, but two in mesh take 12 and 16. They both finish a turn every 48 steps, so those two are worn.

## What's proved
- Each gear's turn and direction follow from its driver's and the tooth counts. A step forward moves it one place, and a step back undoes that.
- A step of the crank clicks exactly when the toy's fault does, until a gear is replaced, and never after that. Cranking, opening and replacing never change the gears' tooth counts or the fault.
- A puzzle's fault does click, and no other candidate clicks at the same steps in both directions, whichever teeth it's on and wherever they began. Each puzzle is checked before it's offered, and the proof shows that the check is enough.
- You can't open more covers than the job allows, and opening and replacing just the damaged gears always mends the toy.
- The toy is mended exactly when every damaged gear has been replaced.

## What's only tested
- That the code's idea of a click (where the meshes are, and which way a bent tooth catches) matches the diagram. It's compared with a separate model, and test/play_by_ear.py solves every job in the built program from the screen alone.
- That making up toys at random soon finds one that passes the check.
- The screen, the keys, the marks and the stars, and that the screen gives away nothing under a closed cover.
