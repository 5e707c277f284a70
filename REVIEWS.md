# Reviews

## 2027-01-07, at faa789a (after the jump ticket)
**No bug found.**

### For the owner to decide
Both of these come from the open question in NOTES.md, a jump that passes a real click. The program does as NOTES.md says.

1. **Jumps can seem to confirm a wrong theory, and lose a job, even when every sum is right.** With `--job 4 --seed 6`, press b, m, F, 24, t, t, d, d, which pencils F's real turn and direction. Then press [, m sixteen times. He stumbles at every landing, the gaps read "24, 24, 24…", and after 384 steps the verdict is still "F bent? It fits so far." o then spends the only cover, and loses the job. E was bent, and he really clicks every 12 steps. Nothing told her of the sixteen clicks that she passed, though the ticket says "I lose nothing by jumping". One b, m in place of the jumps gives "No". Job 4 has such a trap on 2 of the seeds 0 to 29 (6 and 13). Should a jump tell her of a click on its way, or stop there?
2. **m can mark a click that she was never shown.** With `--job 1 --seed 42`, the keys f, m, E, 18, t, ] say "No click at step 21, going forward." m then says "Marked step 15." That click is real, but he never stumbled there on the screen.

### What I tried
All of it was in the built program, on a terminal.
- The ticket's seven cases.
- 400 games across all eight jobs, with about 185,000 random keys and 14,000 presses of [ and ], beside a model written for this review. In each, exactly one candidate fitted 360 steps each way. After each key I compared the step, the stumble, the verdict, the tape's marks and theory row, a jump's message, the covers and the stars, and none differed. The games had all four refusals, figures of 0, 1, 180, 181, 999 and 1000, and keys after a win or a loss.
- A jump during a wind and on a half-mended toy, n twice, many keys in one write, a paste, and both pages of the help. ? and a refused n don't end the figure that's being typed, so 1, ?, x, 2 pencils 12. That seems harmless.
- Shrinking the terminal to 1 × 1 during a wind, Ctrl-Z and fg, Ctrl-C in the help, no terminal, and options out of range.
- 2,000 jumps of 180 steps. At step 360,003 a jump took 19 ms, and the program held 35 MB. Each of 800 new toys was on the screen within 10 ms.
