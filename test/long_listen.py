#!/usr/bin/env python3
"""Checks that keys stay quick after 10,000 steps each way, with a theory that has to keep up."""
import re
import statistics
import time

from game import Game

STEPS = 10_000
BURST = 50
INSTANT = 0.1  # seconds


def listen(game, ways):
    """Cranks away from step 0 and home again, marking as it goes."""
    step = 0
    for way in ways:
        key = "\x1b[C" if way > 0 else "\x1b[D"
        for _ in range(STEPS // BURST):
            step += way * BURST
            game.press("m" + key * BURST, rf"▲.* step {step} ")


game = Game(seed=3, job=7)
game.press("", "step 0 ")
game.press("D999G998ttt", r"D and G worn\? Mark a click first\.")
listen(game, [1, -1])

# The longest rhythm, one that clicks at every step, and the real one.
for figures, verdict in [
    ("D999G998", "No: it misses the click at step 248"),
    ("D1G1", "No: he was silent at step 0"),
    ("D16G36", "It fits so far"),
]:
    game.press(figures, rf"D and G worn\? {verdict}")
    waits = []
    for gear in "AB" * 10:
        began = time.monotonic()
        game.press(gear, f"┏ {gear}")
        waits.append(time.monotonic() - began)
    wait = statistics.median(waits)
    print(f"{figures}: {wait * 1000:.1f} ms a key")
    assert wait < INSTANT
game.quit()

# The longest jumps, over steps that are all new. This toy's bent tooth is silent going forward, so
# no click cuts them short.
game = Game(seed=0, job=4)
game.press("", "step 0 ")
listen(game, [-1, 1])
game.press("H180t]", r"No click at step \d+, going forward\.")
first = int(re.search(r"No click at step (\d+)", game.text())[1])
waits = []
for step in range(first + 180, STEPS, 180):
    began = time.monotonic()
    game.press("]", rf"▲.* step {step} ")
    waits.append(time.monotonic() - began)
wait = statistics.median(waits)
print(f"180 steps: {wait * 1000:.1f} ms a jump")
assert wait < INSTANT

game.quit()
