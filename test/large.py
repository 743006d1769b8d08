#!/usr/bin/env python3
"""Prints large mobiles with the built program, $PROGRAM, and checks them against a plain model.

The model works in exact fractions, and compares each pair of pieces by walking up to the rod that
they share. Its warnings have to be exactly the program's, so a false alarm fails too.
"""
import json
import math
import os
import random
import re
import subprocess
from fractions import Fraction


class Piece:
    def __init__(self, name, string, holder, at, rod=None, shape=None):
        self.name, self.string, self.holder, self.at = name, string, holder, at
        self.rod, self.shape, self.hung = rod, shape, []
        if holder:
            holder.hung.append(self)

    def entry(self):
        body = {"rod": self.rod} if self.rod else {"shape": self.shape}
        on = {"rod": {"name": self.holder.name, "at": self.at}} if self.holder else "ceiling"
        return {"name": self.name, "string": self.string, "body": body, "on": on}


def random_mobile(rng, count, longest, heaviest, is_cascade=False):
    pieces, rods = [], []
    for index in range(count):
        holder = (rods[-1] if is_cascade else rng.choice(rods)) if rods else None
        length = holder.rod["length"] if holder else 0
        place = (f"P{index}", rng.randint(1, longest), holder, rng.choice([0, length, rng.randint(0, length)]))
        if not rods or rng.random() < 0.4:
            rods.append(Piece(*place, rod={"length": rng.randint(1, longest), "wire": rng.randint(1, heaviest // 10)}))
            pieces.append(rods[-1])
        else:
            width, height = rng.randint(1, longest // 4), rng.randint(1, longest // 4)
            pieces.append(Piece(*place, shape={"grams": rng.randint(1, heaviest), "width": width, "height": height}))
    return pieces


def nearest(number):
    return math.floor(number + Fraction(1, 2))


def weigh(pieces):
    for piece in reversed(pieces):
        if piece.shape:
            piece.load = piece.shape["grams"]
            continue
        length = piece.rod["length"]
        grams = max(nearest(Fraction(length * piece.rod["wire"], 1000)), 1)
        piece.load = grams + sum(below.load for below in piece.hung)
        piece.point = (Fraction(grams * length, 2) + sum(below.load * below.at for below in piece.hung)) / piece.load


def measure(pieces):
    """Gives each piece its heights, and how far its string can stray from each branch above it."""
    for piece in pieces:
        holder = piece.holder
        piece.knot = holder.top if holder else 0
        piece.top = piece.knot + piece.string
        piece.bottom = piece.top + (piece.shape["height"] if piece.shape else 0)
        widest = Fraction(piece.shape["width"], 2) if piece.shape else max(piece.point, piece.rod["length"] - piece.point)
        piece.radius = math.ceil(widest)
        arm = math.ceil(abs(piece.at - holder.point)) if holder else 0
        piece.path = [(branch, reach + arm) for branch, reach in holder.path] if holder else []
        piece.path.append((piece, 0))


def could_strike(one, other):
    if one.knot - other.bottom >= 5 or other.knot - one.bottom >= 5:
        return False
    for (branch, reach), (other_branch, other_reach) in zip(one.path, other.path):
        if branch is not other_branch:
            room = abs(branch.at - other_branch.at) - reach - other_reach
            return any(
                room - radius - other_radius < 5 and top - other_bottom < 5 and other_top - bottom < 5
                for radius, top, bottom in [(one.radius, one.top, one.bottom), (0, one.knot, one.top)]
                for other_radius, other_top, other_bottom in [(other.radius, other.top, other.bottom), (0, other.knot, other.top)]
            )
    return False  # One hangs from the other.


def check(pieces):
    with open("mobile.json", "w") as file:
        json.dump({"pieces": [piece.entry() for piece in pieces]}, file)
    sheet = subprocess.run([os.environ["PROGRAM"], "mobile.json", "--print"], capture_output=True, text=True, check=True).stdout

    def found(pattern):
        return sorted(re.findall(pattern, sheet, re.MULTILINE))

    weigh(pieces)
    measure(pieces)
    rods = [piece for piece in pieces if piece.rod]
    assert found(r"^(P\d+) +(\d+) mm +(\d+) g$") == sorted((each.name, str(each.string), str(each.load)) for each in pieces)
    assert found(r"^(P\d+) +(\d+) mm .* g +(\d+) mm$") == sorted(
        (each.name, str(each.rod["length"]), str(nearest(each.point))) for each in rods
    )
    assert found(r"^- (P\d+) balances") == sorted(
        each.name
        for each in rods
        if min(each.point, each.rod["length"] - each.point) < max(math.ceil(Fraction(each.rod["length"], 10)), 10)
    )
    assert sorted(sorted(pair) for pair in found(r"^- (P\d+).* could strike (P\d+)")) == sorted(
        sorted([one.name, other.name]) for index, one in enumerate(pieces) for other in pieces[:index] if could_strike(one, other)
    )


rng = random.Random(1)
for _ in range(200):
    check(random_mobile(rng, rng.randint(1, 25), longest=rng.choice([40, 400]), heaviest=300))
check(random_mobile(rng, 1000, longest=100_000, heaviest=1_000_000))
check(random_mobile(rng, 1000, longest=100_000, heaviest=1_000_000, is_cascade=True))
