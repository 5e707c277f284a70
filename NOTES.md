# Notes

## Open questions
None.

## Rules that must always hold
1. **The gears are where the arithmetic says.** Their positions follow from the tooth counts and the crank's step alone, and cranking back undoes cranking forward exactly. That's how they're drawn, and what Edda says of them.
2. **Every click is real, and I'm shown it.** It comes from the fault that was fixed before I began, and nothing that I do moves that fault. The crank never passes a click without showing it to me, however I move it.
3. **I never have to guess.** No other candidate on the diagram could make the rhythm that I hear, whichever of its teeth were damaged. Listening to any 360 steps, once each way, is enough. As long as any damage is still under a cover, he clicks exactly as he did when he came in, whatever I've pressed.
4. **I can trust a silence.** A toy's rhythm repeats within 180 steps, so when winding gives up after that many, there's no click to hear in that direction.
5. **The covers are few, but enough.** I can't open more than the job allows, and opening just the damaged gears, and then replacing them, always mends him. He's mended when every damaged gear is replaced, and not before.
6. **A closed cover keeps its secret** until the job is over, in color as well as in text. Until then, Edda's answer about a gear that shows never names a hidden one. The same diagram, pencil and evidence give the same verdict and theory row, whatever the covers hide.
7. **The truth is never told "No", and only the truth fits in the end.** If my turns and directions are right, the real fault is never refuted, however I've cranked, jumped and marked. If I've also cranked the same 360 consecutive steps each way, marking every click, before replacing anything, no other theory fits.
8. **A jump is only quicker cranking.** It leaves the gears exactly where cranking to that step would have put them. A refused one doesn't move the crank or add evidence, and its refusal is never on the screen once it's false.
9. **One slip of a finger on the bench never ends my game,** and declining to quit changes nothing.

## Other rules
These are the ones that neither SPEC.md nor README.md gives.

### The toy
- The candidates are a chipped tooth on any gear, a bent tooth on any gear, and a worn pair in any mesh. Which tooth it is doesn't count, since that only shifts the rhythm.
- The crank has no end stop, and its step can be negative. A click belongs to the step that the crank arrives at, so it falls on the same step in both directions.
- The gears in windows are always sound, and the crank's gear always has a window.
- In job 4, a bent tooth on another hidden gear would make the same gaps, so the direction is needed.
- Only a damaged gear whose cover is open can be replaced. The refusal for a worn gear gives no hint of which gear its partner is. Once both are open, they may be replaced in either order, and the first new gear stops the click.

### The pencil and Edda
- A figure runs from 1 to 999, and isn't checked. Backspace (as 0x7F or Ctrl-H) and Delete rub it out, and leave the direction. A digit or d is refused on a gear that shows.
- Edda's answer about a hidden gear pencils in its turn and direction. She gives her whole working, unless the job is in progress and the gear shows (window, open or replaced) while its driver is hidden. Then she gives only that gear's own turn and direction. Once the job is over, asking costs no star.

### Theories and jumps
- There's one theory at a time. t skips worn if the gear doesn't mesh with a driver, and begins again at chipped on another gear. The theory is put away when the job ends, and t is then refused.
- A theory takes each side of a box to be a quarter turn from the next. Only a bent tooth needs a direction.
- The evidence is the marks, and each step that the crank arrived at in silence before the first new gear, each with its direction and counted once.
- A theory's rhythm falls on the lowest marked step, whichever way that was marked. Of several ways to line it up, it takes the one that disagrees with the least evidence, and then the one whose following clicks come soonest.
- The verdict is the first that applies of: a missing turn (the driver's first), a bent tooth's missing direction, a gap that isn't whole, no mark, the disagreement at the lowest step (forward before back), and "It fits so far."
- The tape keeps room for the theory row while a theory is named. The row is blank unless the verdict is "No" or "fits". Its clicks never make him stumble, stop a wind or change the scale.
- A jump aims at the nearest step beyond the crank where the theory would click going that way, as it was lined up when the key was pressed. It's refused for the first that applies of: the job is over, there's no verdict of "No" or "fits", a bent tooth catches only the other way, and the theory's click is more than 180 steps away, even if a real one is nearer.

### Keys and messages
- Any command, even one that's refused, stops a wind, and any but a digit ends the figure that's being typed. A refused command costs nothing. ?, q and an n that's too early aren't commands.
- A message stays until there's another, apart from three things that go at the next command: "Winding…", the advice after o or r, and a jump's refusal other than "This job is over". Advice to press o or r is given only when that would work.
- On the bench, whether or not the job is over, q puts its question in place of the message. A wind waits meanwhile, and a mended drummer marches on.
- Only a plain, small y answers that question, and only Space turns the help to its second page. Any other key, even q or one with Shift, Alt or Ctrl, goes back to the bench and does nothing else. The exceptions do the same there as on the bench: Ctrl-C quits at once, Ctrl-Z suspends, Ctrl-L redraws, and a paste does nothing.
- In a terminal that's too small the game waits, and only quitting works. There q quits at once.
