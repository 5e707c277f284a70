#!/usr/bin/env python3
"""Checks that keys stay quick after 10,000 steps each way, with a theory that has to keep up."""
import statistics
import time

from game import Game

STEPS = 10_000
BURST = 50
INSTANT = 0.1  # seconds

game = Game(seed=3, job=7)
game.press("", "step 0 ")
game.press("D999G998ttt", r"D and G worn\? Mark a click first\.")
step = 0
for way, key in [(1, "\x1b[C"), (-1, "\x1b[D")]:
    for _ in range(STEPS // BURST):
        step += way * BURST
        game.press("m" + key * BURST, rf"▲.* step {step} ")

# The longest rhythm, one that clicks at every step, and the real one.
for figures, verdict in [
    ("D999G998", "No: it misses the click at step 248"),
    ("D1G1", "No: he was silent at step 0"),
    ("D16G36", "It fits so far"),
]:
    game.press(figures, rf"D and G worn\? {verdict}")
    waits = []
    for gear in "AB" * 10:
        began = time.monotonic()
        game.press(gear, f"┏ {gear}")
        waits.append(time.monotonic() - began)
    wait = statistics.median(waits)
    print(f"{figures}: {wait * 1000:.1f} ms a key")
    assert wait < INSTANT

# The longest jumps, over steps that are all new.
game.press("D180G180[", r"▲.* step -76 ")
waits = []
for step in range(-256, -STEPS, -180):
    began = time.monotonic()
    game.press("[", rf"▲.* step {step} ")
    waits.append(time.monotonic() - began)
wait = statistics.median(waits)
print(f"180 steps: {wait * 1000:.1f} ms a jump")
assert wait < INSTANT

game.quit()
