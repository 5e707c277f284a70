#!/usr/bin/env python3
"""Plays every job in the built program as a person would, knowing only what's on the screen.

It reads the diagram, cranks both ways, and works out the fault from the clicks. Exactly one
candidate has to fit, and opening that one has to earn three stars.
"""
import os
import re
import sys
from fractions import Fraction

from game import Game

JOBS = 9
STEPS = 400  # more than twice the longest rhythm
SIDES = [(0, -1), (1, 0), (0, 1), (-1, 0)]  # clockwise from the top


def read_diagram(game):
    """Returns each gear's letter, turns for a step (clockwise is positive) and meshes by side."""
    screen = game.text().split("\n")
    boxes = {}
    for x in range(4):
        for y in range(3):
            if teeth := re.search(r"(\d+) teeth", screen[4 + 4 * y][1 + 12 * x:11 + 12 * x]):
                boxes[x, y] = (screen[3 + 4 * y][3 + 12 * x], int(teeth[1]))
    crank = next(cell for cell in boxes if boxes[cell][0] == "A")
    speeds, meshes, queue = {"A": Fraction(1, boxes[crank][1])}, {}, [crank]
    for x, y in queue:
        name, teeth = boxes[x, y]
        meshes[name] = {}
        for side, (dx, dy) in enumerate(SIDES):
            if (x + dx, y + dy) not in boxes:
                continue
            link = screen[4 + 4 * y + 2 * dy][5 + 12 * x + 6 * dx]
            other, other_teeth = boxes[x + dx, y + dy]
            if link == ">":
                meshes[name][side] = other
            if link != " " and other not in speeds:
                speeds[other] = speeds[name] * (Fraction(-teeth, other_teeth) if link == ">" else 1)
                queue.append((x + dx, y + dy))
    return speeds, meshes


def listen(game):
    """Returns the steps that click going forward, and those that click coming back."""
    heard = {1: [], -1: []}
    step = 0
    for way, key in [(1, "\x1b[C"), (-1, "\x1b[D")]:
        for _ in range(STEPS):
            step += way
            game.press(key, rf"▲.* step {step} ")
            if "CLICK!" in game.text():
                heard[way].append(step)
    return heard


def explanations(speeds, meshes, heard):
    """Returns the kinds and gears that would click at just these steps."""
    first = (heard[1] + heard[-1])[0]
    spans = {1: range(1, STEPS + 1), -1: range(STEPS - 1, -1, -1)}

    def fits(clicks):
        return all([s for s in spans[way] if clicks(s - first, way)] == heard[way] for way in heard)

    found = set()
    for gear, speed in speeds.items():
        for start, other in meshes[gear].items():
            def in_mesh(steps):
                return (start + 4 * speed * steps) % 4 in meshes[gear]

            if fits(lambda steps, _: in_mesh(steps)):
                found.add(("chipped", gear))
            if fits(lambda steps, way: speed * way > 0 and in_mesh(steps)):
                found.add(("bent", gear))
            if fits(lambda steps, _: speed * steps % 1 == 0 and speeds[other] * steps % 1 == 0):
                found.add(("worn", "".join(sorted(gear + other))))
    return found


game = Game(int(sys.argv[1]) if len(sys.argv) > 1 else 2027)
for job in range(1, JOBS + 1):
    game.press("", rf"(?s)Job {job} .* step 0 .*o open")
    speeds, meshes = read_diagram(game)
    found = explanations(speeds, meshes, listen(game))
    assert len(found) == 1, f"{found} fit\n{game.text()}"
    kind, gears = found.pop()
    keys = "".join(gear + key for key in "or" for gear in gears)  # open all, and then replace
    game.press(keys, rf"(?s)(was|were) {kind}.*★★★.*n next toy")
    os.write(game.fd, b"n")

game.press("", rf"★ {3 * JOBS} ")
game.quit()
