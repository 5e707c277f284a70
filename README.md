# The Click in the Clockwork

A repair game for the terminal. People bring wind-up drummers that stumble every so often. You have a diagram of the gears and their tooth counts, but the case hides most of them. Crank forward and back, mark the clicks, and work out which teeth could make that rhythm, because you may open only a few covers.

    stet build
    tmp/main                     # seven jobs that get harder, and then walk-ins
    tmp/main --job 5 --seed 42   # begin at job 5, with the same toys every time

It needs a terminal of at least 80 × 24 that shows Unicode.

| Key | What it does |
|-|-|
| ← → | Crank one step back or forward |
| f, b | Wind forward or back until he stumbles |
| Space or m | Mark the last click on the tape |
| ↑ ↓, Tab, or A to K | Choose a gear |
| digits, Backspace | Pencil in that gear's steps per turn, or rub them out |
| d | Pencil in a hidden gear's direction as you crank forward: ↻, ↺ or blank |
| e | Ask Edda for the turn and direction, which costs a star only for a hidden gear |
| t | Test a theory on the gear: chipped, bent, worn with its driver, or none |
| ], [ | Jump forward or back to the theory's next click, or to a real one if that comes first |
| o, r | Open the gear's cover, replace the gear |
| n | Take the next toy, once this job is over |
| ? | Help |
| q, then y | Quit. Nothing is saved, so q asks first, and any other key goes on with the game |

Gear A moves one tooth for each step. Gears in mesh (`><`) pass teeth at the same rate and turn opposite ways, and gears on one shaft (`══`) turn together. A toy has one fault:

- A **chipped** tooth clicks in every mesh that it passes through.
- A **bent** tooth does too, but only while its gear turns clockwise.
- Two **worn** teeth, on gears in mesh, click only when they meet. Find both before you replace either.

Say that he clicks every 48 steps, both ways. No gear takes 48 steps for a turn, but two in mesh take 12 and 16. They both finish a turn every 48 steps, so those two are worn.

Before you spend a cover, name a suspect with t. It's free. The theory goes by the real turn and direction of a gear that shows, and by your pencil for a hidden one, right or wrong. Its rhythm is lined up on your lowest mark, and the tape's "theory" row shows where it would click: ◆ both ways, ► or ◄ one way. The line above the tape says that it fits so far, or where it first disagrees with a mark or a silence. A click that you didn't mark counts neither way, and nor does a silence after a gear is replaced.

Once a theory's clicks are on the tape, ] jumps the crank straight to the next one going forward, and [ does that going back, if it's within 180 steps. If he really clicks on the way, the jump stops there and he stumbles. That click counts neither way until you mark it. Jumping is free too, and the silences that the crank reached count as they do in a wind.

## What's proved
- **The gears.** Each gear's turn and direction follow from its driver's and the tooth counts. A step forward moves it on by one step of its turn, and a step back undoes that. No command moves a gear except cranking, winding and jumping.
- **The clicks.** A step of the crank clicks exactly when the toy's fault does, until a gear is replaced, and never after that. At every click, each damaged tooth is in a mesh. Every mark in the notebook is a click that the fault makes, and the gap that's measured is between two neighboring marks. No command changes the tooth counts or the fault, and the toy stays on the bench until its job is over.
- **No click is passed.** Whether you crank, wind or jump, a command or a step of a wind that reaches a click ends on that step, with him stumbling.
- **The silences.** A puzzle's fault does click, both ways unless it's a bent tooth, and its rhythm repeats within 180 steps. Winding stops at a click, and gives up only if there's none to hear in that direction, however far you crank.
- **No guessing.** As long as any damage is still under a cover, he clicks exactly as he did when he came in, whatever you've done. Listen to any 360 steps in a row, once each way, and no other candidate would have clicked at just the same ones, whichever teeth it's on and wherever they began.
- **The covers.** A job begins with as many covers as it allows. You can't open more, and opening just the damaged gears, and then replacing them, always mends it, in either order. No gear is replaced while damage is still hidden. Opening and replacing act on the chosen gear alone, and no other command touches a cover.
- **Winning.** A job begins in progress. The toy is mended exactly when every damaged gear has been replaced, and then it never stumbles. The job is lost exactly when no covers are left and some damage is still hidden. A won job leads to the next and a lost one is tried again, and the total of stars carries over.
- **The secret.** While a job is in progress, you can't learn what's under a closed cover by looking at a gear, from the number of covers left, or from why opening or replacing is refused. That the screen gives nothing else away is only tested.
- **The evidence.** Until a gear is replaced, each step where he's silent is noted as a silence. A step where the fault clicks is never noted as one. No mark or silence is lost during a job.
- **Theories.** Say that your turns and directions for the suspect are right. Then the real fault fits as soon as a click is marked, and is never told "No". And once you have a mark or a silence for each of the same 360 steps in a row, both ways, no other theory fits.
- **No peeking.** A theory's verdict and its predicted clicks depend only on the diagram, the covers, your pencil and the evidence as you gathered it, and never on the hidden fault.
- **Jumps.** While a job is in progress, if the theory predicts a click that way within 180 steps, a jump goes to the first of those or to the first real click, whichever is nearer. That the predictions follow from your pencil and marks is only tested. The gears end up where cranking to that step puts them, he stumbles exactly when the toy clicks there, and the silences on the way are noted like any others. If the theory has no such click, the crank and the evidence stay as they were.

Each puzzle is checked at run time, before it's offered: that it clicks, repeats within 180 steps, sounds like no other candidate and has enough covers, and that each corner is exactly a quarter turn. What's proved is that this check is enough for the rules above.

The proofs stop at the game's state and commands. None is about a key, a word or anything that's drawn.

## What's only tested
- That the code's idea of a click (where the meshes are, and which way a bent tooth catches) matches the diagram. It's compared with a separate model, and test/play_by_ear.py solves every job in the built program from the screen alone.
- That making up toys at random soon finds one that passes the check, and that it has the kind of rhythm that its job's story tells.
- That the arrows, the close-up and Edda's answers give each gear's real turn and direction. They're compared with that model on every job. The diagram's links and the close-up's teeth are read back from the picture.
- That while a job is in progress, Edda's answer about a gear that shows never names a hidden one.
- That the screen gives away nothing under a closed cover. Whole frames, with their colors, are compared between toys that have the same diagram and different faults.
- That the keys give the right commands, and the screen shows the real step, stumbles, covers left, findings and verdict. Generated games are played beside a plain model of the rules.
- Where a theory predicts its clicks, which way it's lined up, which disagreement it names, and what it says when your pencil is wrong. Those are compared with a slow model. Examples cover what it asks you for first, and how t and d step. test/long_listen.py times the keys, and the longest jumps, after 10,000 steps each way.
- Which reason a refused jump gives, that it's gone before it's false, and that a jump is free and notes no more than cranking would. Generated jumps are compared with cranking to the same step.
- That each click that the crank reaches is on the screen, and that m marks no other.
- That no one key on the bench ends the game, apart from Ctrl-C, and that declining to quit changes nothing. Generated games are played with and without the slips.
- That any key closes the help, and that Backspace works as 0x7F or Ctrl-H.
- That following the advice on o and r does what it says, and that the game waits while the terminal is too small.
- That the tape draws marks, gaps, turns and a theory's clicks on the right steps, that its notes are exact, that each message fits at its longest, and how many stars a job earns.
