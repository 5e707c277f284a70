# Notes

## Open questions
None.

## Rules that must always hold
1. **The gears are where the arithmetic says.** Their positions follow from the tooth counts and the crank's step alone, and cranking back undoes cranking forward exactly. That's how they're drawn, and what Edda says of them.
2. **Every click is real.** It comes from the fault that was fixed before I began, and nothing that I do moves that fault.
3. **I never have to guess.** No other candidate on the diagram could make the rhythm that I hear, whichever of its teeth were damaged. Listening to any 360 steps, once each way, is enough. As long as any damage is still under a cover, he clicks exactly as he did when he came in, whatever I've pressed.
4. **The covers are few, but enough.** I can't open more than the job allows, and opening just the damaged gears, and then replacing them, always mends him.
5. **I win by mending.** The drummer is mended when every damaged gear is replaced, and not before.
6. **A closed cover keeps its secret** until the job is over, in color as well as in text.
7. **I can trust a silence.** A toy's rhythm repeats within 180 steps, so when winding gives up after that many, there's no click to hear in that direction.
8. **A hidden gear's sum isn't free.** While a job is in progress, Edda's answer about a gear that shows never names a hidden one.
9. **The truth is never told "No".** If my turns and directions are right, that holds for the real fault however I've cranked, jumped and marked.
10. **Only the truth fits in the end.** If they're right, and I've cranked the same 360 consecutive steps each way, marking every click, before replacing anything, no other theory fits.
11. **A theory never peeks.** The same diagram, pencil and evidence give the same verdict and row, whatever the covers hide.
12. **A jump is only quicker cranking.** It leaves the gears exactly where cranking to that step would have put them.
13. **A refused jump goes nowhere.** It doesn't move the crank, and adds no evidence.
14. **The crank never passes a click without showing it to me,** however I move it.
15. **One slip of a finger on the bench never ends my game,** and declining to quit changes nothing.
16. **A jump's refusal is never on the screen once it's false.**

## Other rules
- Each toy has one fault.
- The candidates are a chipped tooth on any gear, a bent tooth on any gear, and a worn pair in any mesh. Which tooth it is doesn't count, since that only shifts the rhythm.
- The crank has no end stop, and its step can be negative.
- A click belongs to the step that the crank arrives at, so it falls on the same step in both directions.
- The gears in windows are always sound, and the crank's gear always has a window.
- Only a damaged gear whose cover is open can be replaced. A refused command costs nothing.
- A worn gear can't be replaced while its partner is covered, and the refusal gives no hint of which gear that is. Once both are open, they may be replaced in either order. The first new gear stops the click, and only the second mends him.
- A job is lost when no more covers may be opened and some damage is still hidden. The answer is then shown, and the same job is tried again on a new toy.
- A mended toy earns one star, a second if no cover was opened on a sound gear, and a third if Edda did no sum for a hidden gear.
- Asking Edda about a gear that shows (window, open or replaced) is free. If its driver is hidden and the job is in progress, she gives only that gear's own turn and direction. Otherwise she gives her whole working.
- Advice to press o or r is given only when that would work, and goes at the next command.
- In job 4, a bent tooth on another hidden gear would make the same gaps, so the direction is needed.
- Only clicks can be marked. A pencilled figure runs from 1 to 999, and isn't checked.
- d steps a hidden gear through ↻, ↺ and blank, and is refused on a gear that shows. Edda's answer about a hidden gear pencils its direction too. Backspace rubs out only the figure, whether it sends 0x7F or Ctrl-H, and so does Delete.
- t steps the chosen gear through chipped, bent, worn with its driver (if they mesh) and no theory, and begins again at chipped on another gear. There's one theory at a time, and it's free. It's put away when the job ends, and t is then refused.
- t, d, [ and ] stop a wind and end the figure that's being typed, as any other command does, even if they're refused.
- A theory goes by the real turn and direction of a gear that shows, and by the pencil for a hidden one. Each side of a box is a quarter turn from the next. Only a bent tooth needs a direction.
- The evidence is the marks, and each step that the crank arrived at in silence, each with its direction and counted once. An unmarked click counts neither way. Silences from before the first new gear still count, and later ones don't.
- A theory's rhythm falls on the lowest marked step, whichever way that was marked. Of several ways to line it up, it takes the one that disagrees with the least evidence, and then the one whose following clicks come soonest.
- The verdict is the first that applies of: a missing turn (the driver's first), a bent tooth's missing direction, a gap that isn't whole, no mark, the disagreement at the lowest step (forward before back), and "It fits so far."
- The tape makes room for the theory row while a theory is named, so that it doesn't jump as a figure is typed. The row is blank unless the verdict is "No" or "fits". Its clicks never make him stumble, stop a wind or change the scale.
- ] and [ jump to the nearest step beyond the crank where the theory would click going that way, as it was lined up when the key was pressed. A real click on the way stops the jump, with the usual message. If he's silent where it lands, the message is "No click at step 9, going forward."
- The steps that a jump reaches count as cranked ones do. The silent ones are evidence unless a gear is new.
- A jump is refused for the first that applies of: the job is over, there's no verdict of "No" or "fits", a bent tooth catches only the other way, and the theory's click is more than 180 steps away, even if a real one is nearer.
- A jump's refusal goes at the next command, leaving the message blank unless that command has its own. Only "This job is over" stays, since it stays true. ?, q and an n that's too early aren't commands.
- Space turns the help to its second page. Any other key closes it and does nothing else, even q, or one with Shift, Alt or Ctrl.
- On the bench, whether or not the job is over, q puts its question in place of the message. Only a plain, small y quits. Any other key, q included, takes the question away and does nothing else, so the message comes back and a figure can be continued. A wind waits meanwhile, and a mended drummer marches on.
- Ctrl-C quits at once, Ctrl-Z suspends and Ctrl-L redraws, on the bench, in the help and at the question. None of them counts as "any other key", and nor does a paste.
- In a terminal that's too small the game waits, and only quitting works. There q quits at once.
- Nothing is saved. `--job` takes 1 to 8, where 8 is the first walk-in.
