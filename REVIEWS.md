# Reviews

## 2027-01-07, at faa789a (after the jump ticket)
**No bug found.**

### For the owner to decide
Both of these come from the open question in NOTES.md, a jump that passes a real click. The program does as NOTES.md says.

1. **Jumps can seem to confirm a wrong theory, and lose a job, even when every sum is right.** With `--job 4 --seed 6`, press b, m, F, 24, t, t, d, d, which pencils F's real turn and direction. Then press [, m sixteen times. He stumbles at every landing, the gaps read "24, 24, 24…", and after 384 steps the verdict is still "F bent? It fits so far." o then spends the only cover, and loses the job. E was bent, and he really clicks every 12 steps. Nothing told her of the sixteen clicks that she passed, though the ticket says "I lose nothing by jumping". One b, m in place of the jumps gives "No". Job 4 has such a trap on 2 of the seeds 0 to 29 (6 and 13). Should a jump tell her of a click on its way, or stop there?
2. **m can mark a click that she was never shown.** With `--job 1 --seed 42`, the keys f, m, E, 18, t, ] say "No click at step 21, going forward." m then says "Marked step 15." That click is real, but he never stumbled there on the screen.

### What I tried
All of it was in the built program, on a terminal.
- The ticket's seven cases.
- 400 games across all eight jobs, with about 185,000 random keys and 14,000 presses of [ and ], beside a model written for this review. In each, exactly one candidate fitted 360 steps each way. After each key I compared the step, the stumble, the verdict, the tape's marks and theory row, a jump's message, the covers and the stars, and none differed. The games had all four refusals, figures of 0, 1, 180, 181, 999 and 1000, and keys after a win or a loss.
- A jump during a wind and on a half-mended toy, n twice, many keys in one write, a paste, and both pages of the help. ? and a refused n don't end the figure that's being typed, so 1, ?, x, 2 pencils 12. That seems harmless.
- Shrinking the terminal to 1 × 1 during a wind, Ctrl-Z and fg, Ctrl-C in the help, no terminal, and options out of range.
- 2,000 jumps of 180 steps. At step 360,003 a jump took 19 ms, and the program held 35 MB. Each of 800 new toys was on the screen within 10 ms.

## 2027-01-07, at 9082b2c (a second look)
**Two small bugs, both in reading keys.** I found none in the gears, the puzzles or the scoring.

### Bugs
1. **Backspace does nothing on a terminal where it sends Ctrl-H.** With `--job 3 --seed 1`, press D, 2, 8 and then Backspace as byte 0x08. README.md and the help say that Backspace rubs out the figure, so D's box should go blank. It still says "turn 28", and nothing says why. That's so with `TERM=vt100`, whose Backspace is that byte, and after `stty erase ^H`. The commoner byte, 0x7F, works, and so does Delete.
2. **Some keys don't close the help.** In any job, press ? and then Shift-Tab (`ESC [ Z`), Shift-→ (`ESC [ 1 ; 2 C`) or that Backspace. NOTES.md and the help's last line say that any key but Space goes back to the bench. The help stays up, on either page. Nothing is lost, and a plain letter closes it.

### For the owner to decide
1. **A jump's refusal stays on the screen once it's false.** With `--job 4 --seed 0`, the keys b, m, H, 181, t, ] say "That theory's next click is more than 180 steps away." Type 12, and it still says so, under a tape that shows a click 12 steps away, and ] now works. "That theory has no click going forward." outlasts d in the same way. Should these go at the next command, as the advice on o and r does?
2. **A wrong theory goes on fitting while he stumbles where it has no click.** With `--job 1 --seed 42`, press f, m, E, 24, t and then f four times. He stumbles at 15 and 39, which the theory misses, and it still "fits so far". README.md says that an unmarked click counts neither way, but the verdict doesn't remind her. Should it?
3. **With one mark, the true theory can predict the wrong steps.** With `--job 3 --seed 1`, the keys f, m, D, 28, t name the real fault with its real turn. ] then says "No click at step 13, going forward." [ in its place passes the real click at -1, and says "No click at step -15, going back." The limp could be lined up two ways, and NOTES.md picks one. The verdict still says that it fits, but she may well drop the right suspect.
4. **One slip of a finger can cost the whole game, or a star.** q is beside 1, 2 and Tab. It quits in the middle of a job without asking, and nothing is saved. And e typed for E asks Edda about the chosen gear: with `--job 1 --seed 42`, the keys B, e, E, o, r earn two stars. Should either ask first?

### What I tried
All of it was in the built program, on a terminal.
- Three unbroken games from job 1 to beyond job 320, with 987 toys mended and 126 lost (nearly all of them walk-ins), and a million steps. Exactly one candidate fitted each toy, by the solver in test/play_by_ear.py. Beside sums made from the diagram, I compared what the last review left out: the gaps' labels, the rulers and their fractions, 7,200 of Edda's answers, a damaged gear's arrow, the close-up's X as it turns and at 6,400 clicks, the closing diagnosis, and the running total of stars. None differed, and no pencil or mark carried over to the next toy.
- 34 key sequences, on the bench and in the help: other terminals' arrows, keypad and function keys, Ctrl, Alt and Shift, mouse reports, a terminal's replies, and bytes that aren't UTF-8. None gave a command that it shouldn't.
- Six settings of `TERM`, `LANG` and `NO_COLOR`, sizes from 79 × 24 and 80 × 23 up to 1000 × 500, and the largest seed.
- Holding f down, and closing the terminal or sending SIGTERM, SIGHUP or SIGINT during a wind. A mended toy that marched for a minute used 1% of a processor and 3 MB.
