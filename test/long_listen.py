#!/usr/bin/env python3
"""Checks that keys stay quick after 10,000 steps each way, with a theory that has to keep up."""
import statistics
import time

from game import Game

STEPS = 10_000
BURST = 50
INSTANT = 0.1  # seconds

game = Game(seed=3, job=7)
game.press("", "step 0 ")
game.press("D999G998ttt", r"D and G worn\? Mark a click first\.")
step = 0
for way, key in [(1, "\x1b[C"), (-1, "\x1b[D")]:
    for _ in range(STEPS // BURST):
        step += way * BURST
        game.press("m" + key * BURST, rf"▲.* step {step} ")

# The longest rhythm, one that clicks at every step, and the real one.
for figures, verdict in [
    ("D999G998", "No: it misses the click at step 248"),
    ("D1G1", "No: he was silent at step 0"),
    ("D16G36", "It fits so far"),
]:
    game.press(figures, rf"D and G worn\? {verdict}")
    waits = []
    for gear in "AB" * 10:
        began = time.monotonic()
        game.press(gear, f"┏ {gear}")
        waits.append(time.monotonic() - began)
    wait = statistics.median(waits)
    print(f"{figures}: {wait * 1000:.1f} ms a key")
    assert wait < INSTANT
game.quit()

# The longest jumps, over silences that are all new. This toy clicks every 16 steps going back, and
# never going forward, so nothing cuts those jumps short.
game = Game(seed=0, job=4)
game.press("b", r"▲.* step -15 ")
game.press("mB16t", r"B chipped\?")
for step in range(-15 - 16, -STEPS - 16, -16):
    game.press("[m", rf"Marked step {step}\.")
game.press("H180t", r"H chipped\?")
waits = []
for step in range(step + 180, 2 * STEPS, 180):
    began = time.monotonic()
    game.press("]", rf"▲.* step {step} ")
    if step > 0:
        waits.append(time.monotonic() - began)
wait = statistics.median(waits)
print(f"180 steps: {wait * 1000:.1f} ms a jump")
assert wait < INSTANT

game.quit()
