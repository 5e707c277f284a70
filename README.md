# The Click in the Clockwork

This is a repair game for the terminal. People bring wind-up drummers to Edda's repair café, because they stumble every so often. You have a diagram of the gears and their tooth counts, but the case hides most of them, and you may open only a few covers. So you crank the toy, mark its clicks, and work out which teeth could make that rhythm.

## Running it
You need a terminal of at least 80 × 24 that shows Unicode.

    stet build
    tmp/main

There are seven jobs that get harder, and then as many walk-ins as you like. `--job` chooses where to begin, from 1 to 8, where 8 is the first walk-in. The same `--job` and `--seed` always bring the same toys. Nothing is saved.

## One whole job
Run `tmp/main --job 1 --seed 42`. The diagram shows five gears. A and D have windows, and the rest are under covers.

    ┏ A ↻ ↑ ━┓  ┌ E ▒▒▒▒▒┐
    ┃16 teeth┃  │12 teeth│
    ┗turn 16━┛  └────────┘
        ><          ><
    ┌ B ▒▒▒▒▒┐  ┌ C ▒▒▒▒▒┐  ╭ D ↺ ↑ ─╮
    │24 teeth│><│28 teeth│><│18 teeth│
    └────────┘  └────────┘  ╰turn 18─╯

1. Press `f`, and wait while he winds forward. He stumbles at step 3. Press `m` to mark that click on the tape.
2. Press `f`, wait, and press `m` again. The game says "Marked step 15. Gaps between your marks: 12."
3. Work out which gear could click every 12 steps. A moves one tooth for each step, and so does every gear here, because they're all in mesh. E has 12 teeth, so it turns once in 12 steps. Press capital `E` to choose it, and type `12` to pencil that in.
4. Press `t` to try a theory before you spend a cover. The line above the tape says "E chipped? It fits so far."
5. Press `]` to jump to the theory's next click. He stumbles at step 27, just as it predicts.
6. Press `o` to open E's cover. The game says "There it is: E has a chipped tooth."
7. Press `r` to replace the gear. He's mended, and you earn three stars. Press `n` for job 2.

## How to play
| Key | What it does |
|-|-|
| ← → | Crank one step back or forward |
| f, b | Wind forward or back until he stumbles |
| Space or m | Mark the last click on the tape |
| ↑ ↓, Tab, or A to K | Choose a gear |
| digits, Backspace | Pencil in a hidden gear's steps per turn, or rub them out |
| d | Pencil in a hidden gear's direction as you crank forward: ↻, ↺ or blank |
| e | Ask Edda for the turn and direction, which she gives at once |
| t | Test a theory on the gear: chipped, bent, worn with its driver, or none |
| ], [ | Jump forward or back to the theory's next click |
| o, r | Open the gear's cover, replace the gear |
| n | Take the next toy, once this job is over |
| ? | Show the help |
| q, then y | Quit |

Gears in mesh (`><`) pass teeth at the same rate and turn opposite ways, and gears on one shaft (`══`) turn together. A toy has one fault, of one of these kinds:

- A **chipped** tooth clicks in every mesh that it passes through. If its gear has two meshes at a corner, he limps, with a short gap and then a long one.
- A **bent** tooth clicks in the same places, but only while its gear turns clockwise.
- Two **worn** teeth, on gears in mesh, click only when they meet. If the gears take 12 and 16 steps for a turn, that's every 48 steps. You have to uncover both before you can replace either.

A mended toy earns one star, a second if you opened no cover on a sound gear, and a third if you didn't ask Edda about a hidden gear. If you run out of covers while damage is still hidden, you're shown the answer, and you try the same job on a new toy.

### Theories and jumps
Both are free. A theory goes by the real turn and direction of a gear that shows, and by your pencil for a hidden one, right or wrong. Its rhythm is lined up on your lowest mark, and the tape's "theory" row shows where it would click: ◆ both ways, ► or ◄ one way. The verdict says that it fits so far, or where it first disagrees with a mark or a silence. A click that you didn't mark counts neither way, and nor does a silence after a gear is replaced.

A jump goes straight to the theory's next click, if that's within 180 steps. If he really clicks on the way, it stops there and he stumbles. The silences on the way count as they do in a wind.

With only one mark, a limp can be lined up in two ways, so the true theory may point at a silent step and still fit. With `--job 3 --seed 1`, the keys `f`, `m`, `D`, `28` and `t` name the real fault, yet `]` says "No click at step 13, going forward." The theory then lines up the other way, and `]` again makes him stumble at step 27.

## What's proved
`stet prove` checks these rules of the game's state and commands. No proof covers a key, a word or anything that's drawn.

- **The toy is exact.** Each gear's turn and direction follow from the tooth counts, and a step back undoes a step forward. No command changes the fault. Until a gear is replaced, he stumbles exactly when that fault clicks, and the crank never passes a click, however you move it.
- **You never have to guess.** The rhythm repeats within 180 steps, so a wind gives up only if there's no click that way. While damage is hidden, any 360 steps in a row, heard once each way, tell the fault from every other candidate. There are enough covers to mend it. Each toy is checked at run time before it's offered, and what's proved is that this check is enough.
- **A job ends fairly.** You can't open more covers than it allows. It's won exactly when every damaged gear is replaced, and lost exactly when the covers run out with damage still hidden. Until then, looking at a gear or being refused a cover or a new gear tells you nothing of what's under a closed cover.
- **A theory is judged honestly.** Every mark and every noted silence is true, and the verdict depends only on what you can see and have noted. If your turns and directions are right, the real fault fits as soon as a click is marked. No other theory then fits, once you have a mark or a silence for each of the same 360 steps in a row, both ways.
- **A jump is only quicker cranking.** While a job is in progress, it goes to the theory's next click or to a real one before it, and notes the silences on the way unless a gear is new. If the theory predicts no click that way within 180 steps, the crank and the evidence stay as they were.

## What's only tested
`stet test --scripts` runs these tests. Many of them compare generated games with slow, separate models.

- **The toys.** Their clicks match the diagram, and a fair toy that suits the job's story is soon found. test/play_by_ear.py solves every job in the built program from the screen alone.
- **The screen.** The diagram, the close-up, the tape, Edda's answers and the messages are true and fit their places, and they give away nothing under a closed cover. A job earns the right stars.
- **The details of theories.** These are where a theory predicts its clicks, how it's lined up, which disagreement it names, what it says when your pencil is wrong, and why a jump is refused.
- **The keys.** Each gives the right command, any key closes the help, one slip doesn't quit, and the game waits in a terminal that's too small. test/long_listen.py checks that they stay quick after 10,000 steps each way.
