#!/usr/bin/env python3
"""Prints large mobiles with the built program, $PROGRAM, and checks them against a plain model.

The model works in exact fractions, and compares each pair of pieces by walking up to the rod that
they share. Every figure on the sheet is compared. Its warnings have to be exactly the program's, so
a false alarm fails too. Then k is pressed on mobiles of 100 and 1,000 pieces, and the model has to
find them clear.
"""
import contextlib
import fcntl
import json
import math
import os
import random
import re
import struct
import subprocess
import termios
from fractions import Fraction


class Piece:
    def __init__(self, name, string, holder, at, rod=None, shape=None):
        self.name, self.string, self.holder, self.at = name, string, holder, at
        self.rod, self.shape, self.hung = rod, shape, []
        if holder:
            holder.hung.append(self)

    def entry(self):
        body = {"rod": self.rod} if self.rod else {"shape": self.shape}
        on = {"rod": {"name": self.holder.name, "at": self.at}} if self.holder else "ceiling"
        return {"name": self.name, "string": self.string, "body": body, "on": on}


def loop(rod):
    return rod.rod.get("loop_length", 0)


def ring(piece):
    return math.ceil(Fraction(loop(piece), 3)) if piece.rod else 0


def cut_length(rod):
    return rod.rod["length"] + 2 * loop(rod)


def with_loops(rng, pieces, longest):
    """Gives about half of the rods a loop."""
    for piece in pieces:
        if piece.rod and rng.random() < 0.5:
            piece.rod["loop_length"] = rng.choice([longest, rng.randint(0, longest)])
    return pieces


def random_mobile(rng, count, longest, heaviest, is_cascade=False):
    pieces, rods = [], []
    for index in range(count):
        holder = (rods[-1] if is_cascade else rng.choice(rods)) if rods else None
        length = holder.rod["length"] if holder else 0
        place = (f"P{index}", rng.randint(1, longest), holder, rng.choice([0, length, rng.randint(0, length)]))
        if not rods or rng.random() < 0.4:
            rods.append(Piece(*place, rod={"length": rng.randint(1, longest), "wire": rng.randint(1, heaviest // 10)}))
            pieces.append(rods[-1])
        else:
            width, height = rng.randint(1, longest // 4), rng.randint(1, longest // 4)
            pieces.append(Piece(*place, shape={"grams": rng.randint(1, heaviest), "width": width, "height": height}))
    return pieces


def nearest(number):
    return math.floor(number + Fraction(1, 2))


def weigh(pieces):
    for piece in reversed(pieces):
        if piece.shape:
            piece.load = piece.shape["grams"]
            continue
        length = piece.rod["length"]
        piece.grams = max(nearest(Fraction(cut_length(piece) * piece.rod["wire"], 1000)), 1)
        piece.load = piece.grams + sum(below.load for below in piece.hung)
        piece.point = (Fraction(piece.grams * length, 2) + sum(below.load * below.at for below in piece.hung)) / piece.load


def measure(pieces):
    """Gives each piece its heights, and how far its string can stray from each branch above it."""
    for piece in pieces:
        holder = piece.holder
        piece.knot = holder.top if holder else 0
        piece.top = piece.knot + piece.string
        piece.bottom = piece.top + (piece.shape["height"] if piece.shape else 0)
        piece.highest, piece.lowest = piece.top - ring(piece), piece.bottom + ring(piece)
        widest = Fraction(piece.shape["width"], 2) if piece.shape else max(piece.point, piece.rod["length"] - piece.point)
        piece.radius = math.ceil(widest)
        arm = math.ceil(abs(piece.at - holder.point)) if holder else 0
        piece.path = [(branch, reach + arm) for branch, reach in holder.path] if holder else []
        piece.path.append((piece, 0))


def worst_gap(one, other):
    """The least room between the circles of two parts at one height, or None if the pair is clear."""
    if min(one.knot, one.highest) - other.lowest >= 5 or min(other.knot, other.highest) - one.lowest >= 5:
        return None
    for (branch, reach), (other_branch, other_reach) in zip(one.path, other.path):
        if branch is not other_branch:
            room = abs(branch.at - other_branch.at) - reach - other_reach
            gaps = [
                room - radius - other_radius
                for radius, top, bottom in [(one.radius, one.highest, one.lowest), (0, one.knot, one.top)]
                for other_radius, other_top, other_bottom in [(other.radius, other.highest, other.lowest), (0, other.knot, other.top)]
                if top - other_bottom < 5 and other_top - bottom < 5
            ]
            return min((gap for gap in gaps if gap < 5), default=None)
    return None  # One hangs from the other.


def too_close_above(piece):
    """The rods above this piece that it could strike. A higher one than its own needs a ring for that."""
    rods = [branch for branch, _ in piece.path[:-1]]
    return [rod for rod in rods if piece.highest - rod.lowest < 5 and (rod is piece.holder or ring(rod) or ring(piece))]


def end_room(rod):
    return max(math.ceil(Fraction(rod.rod["length"], 10)), 10)


def is_near_end(rod):
    return min(rod.point, rod.rod["length"] - rod.point) < end_room(rod)


def near_end_warning(rod):
    mark, limit, length = nearest(rod.point), end_room(rod), rod.rod["length"]
    end, from_end = ("left", mark) if 2 * rod.point < length else ("right", length - mark)
    if from_end < limit:
        return f"{rod.name} balances at {mark} mm, less than {limit} mm from its {end} end."
    return f"{rod.name} balances just under {limit} mm from its {end} end, which is too near."


def found(pattern, sheet):
    return sorted(re.findall(pattern, sheet, re.MULTILINE))


def check_summary(sheet, pieces):
    tall = max(each.bottom for each in pieces)
    across = 2 * max(each.path[0][1] + each.radius for each in pieces)
    assert sheet.splitlines()[1] == f"{pieces[0].load} g in all, {tall} mm tall, and {across} mm across as it turns."


def outline(piece):
    return [piece] + [each for below in sorted(piece.hung, key=lambda each: each.at) for each in outline(below)]


def check_warnings(sheet, pieces, rods, drop):
    lowest = max(outline(pieces[0]), key=lambda each: each.bottom)
    too_low = [(lowest.name, str(lowest.bottom - drop), str(drop))] if drop and lowest.bottom > drop else []
    assert found(r"^- (P\d+) hangs (\d+) mm below the (\d+) mm drop\.$", sheet) == too_low

    near_ends = sorted(near_end_warning(each) for each in rods if is_near_end(each))
    assert found(r"^- (P\d+ balances .*)$", sheet) == near_ends

    clashes = sorted(
        (sorted([one.name, other.name]), f"overlap by {-gap} mm." if gap < 0 else f"are only {gap} mm apart.")
        for index, one in enumerate(pieces)
        for other in pieces[:index]
        if (gap := worst_gap(one, other)) is not None
    )
    printed = found(r"^- (P\d+).* could strike (P\d+).*: their circles (.*)$", sheet)
    assert sorted((sorted([one, other]), circles) for one, other, circles in printed) == clashes

    tight = sorted((each.name, rod.name, str(each.top - rod.top)) for each in pieces for rod in too_close_above(each))
    assert found(r"^- (P\d+) could strike (P\d+): it hangs only (\d+) mm below it\.$", sheet) == tight
    assert ("swings clear" in sheet) == (not near_ends and not clashes and not tight and not too_low)


def check_cutting_list(sheet, pieces, rods):
    assert found(r"^(P\d+) +(\d+) mm +(\d+) g$", sheet) == sorted((each.name, str(each.string), str(each.load)) for each in pieces)
    has_loops = any(loop(each) for each in rods)
    assert found(r"^CUTTING LIST\n(.*)$", sheet) == [
        "Cut each rod to its Cut length. Strings are finished lengths, so add what your knots take."
        if has_loops
        else "These are finished lengths, so add what your loops and knots take."
    ]
    assert found(r"^Rod +Length +(Cut|) *Wire +Weight +Balance$", sheet) == ["Cut" if has_loops else ""]
    assert found(r"^(P\d+) +(\d+) mm +(?:(\d+) mm +)?(\d+) g/m +(\d+) g +(\d+) mm$", sheet) == sorted(
        (each.name, str(each.rod["length"]), str(cut_length(each)) if has_loops else "", str(each.rod["wire"]), str(each.grams), str(nearest(each.point)))
        for each in rods
    )
    assert found(r"^In all, (\d+) mm of string\.$", sheet) == [str(sum(each.string for each in pieces))]
    assert found(r"^In all, (\d+) mm of (\d+) g/m wire\.$", sheet) == sorted(
        (str(sum(cut_length(each) for each in rods if each.rod["wire"] == wire)), str(wire))
        for wire in {each.rod["wire"] for each in rods}
    )


def check_assembly(sheet, pieces, rods):
    """Follows the steps as the sculptor would, and expects to finish every rod."""
    _, *steps, last = sheet.partition("ASSEMBLY")[2].split("\n\n")
    unfinished = {each.name: each for each in rods}
    for number, step in enumerate(steps, 1):
        rod = unfinished.pop(re.search(r"P\d+", step)[0])
        assert not any(below.name in unfinished for below in rod.hung)
        caution = ", which is TOO NEAR THE END" if is_near_end(rod) else ""
        assert step.splitlines() == [
            f"{number}. Take {rod.name}, the {rod.rod['length']} mm rod.",
            *([f"   Bend {loop(rod)} mm at each end into a loop."] if loop(rod) else []),
            *(f"   At {each.at} mm, hang {each.name} by its {each.string} mm string." for each in sorted(rod.hung, key=lambda each: each.at)),
            f"   It balances at {nearest(rod.point)} mm{caution}. Tie its {rod.string} mm string there.",
        ]

    top = pieces[0]
    assert not unfinished
    assert last == f"Hang {top.name} from the ceiling by its {top.string} mm string, which carries {top.load} g.\n"


def save(pieces, drop):
    with open("mobile.json", "w") as file:
        json.dump({"pieces": [piece.entry() for piece in pieces], **({"drop": drop} if drop else {})}, file)


def load():
    with open("mobile.json") as file:
        entries = json.load(file)["pieces"]
    by_name = {}
    for entry in entries:
        tie = entry["on"]["rod"] if by_name else {"name": None, "at": 0}
        by_name[entry["name"]] = Piece(entry["name"], entry["string"], by_name.get(tie["name"]), tie["at"], **entry["body"])
    return list(by_name.values())


def check_sheet(pieces, drop=None):
    save(pieces, drop)
    sheet = subprocess.run([os.environ["PROGRAM"], "mobile.json", "--print"], capture_output=True, text=True, check=True).stdout

    weigh(pieces)
    measure(pieces)
    rods = [piece for piece in pieces if piece.rod]
    check_summary(sheet, pieces)
    check_warnings(sheet, pieces, rods, drop)
    check_cutting_list(sheet, pieces, rods)
    check_assembly(sheet, pieces, rods)


def ordinary_mobile(rng, count, per_rod):
    """Fills each rod in turn, with its pieces evenly spaced and on strings of 100 mm."""
    pieces = []
    for index in range(count):
        holder = pieces[(index - 1) // per_rod] if pieces else None
        at = holder.rod["length"] * ((index - 1) % per_rod) // (per_rod - 1) if holder else 0
        if index * per_rod + 1 < count:
            body = {"rod": {"length": rng.randint(200, 600), "wire": 25}}
        else:
            body = {"shape": {"grams": rng.randint(20, 200), "width": rng.randint(50, 200), "height": rng.randint(50, 200)}}
        pieces.append(Piece(f"P{index}", 100, holder, at, **body))
    return pieces


def press_k():
    """Clears the top rod on a terminal, and quits. Returns the seconds of processor time that it all took."""
    terminal, device = os.openpty()
    fcntl.ioctl(terminal, termios.TIOCSWINSZ, struct.pack("4H", 24, 80, 0, 0))
    child = subprocess.Popen([os.environ["PROGRAM"], "mobile.json"], stdin=device, stdout=device)
    os.close(device)
    shown = b""
    while b"Outline" not in shown:
        shown += os.read(terminal, 4096)
    os.write(terminal, b"kq")
    with contextlib.suppress(OSError):  # Linux ends a terminal's output with an error.
        while os.read(terminal, 4096):
            pass
    _, status, usage = os.wait4(child.pid, 0)
    os.close(terminal)
    assert status == 0
    return usage.ru_utime + usage.ru_stime


def rings_break_drop(piece, drop, line=0, is_lowered=False):
    """Whether the strings that the rings need would lower some piece to end below the drop."""
    needed = ring(piece.holder) + 5 + ring(piece) if piece.holder else 0
    line += max(piece.string, needed)
    is_lowered = is_lowered or needed > piece.string
    if is_lowered and line + (piece.shape["height"] if piece.shape else 0) > drop:
        return True
    return any(rings_break_drop(below, drop, line, is_lowered) for below in piece.hung)


def check_clearing(pieces, drop):
    save(pieces, drop)
    seconds = press_k()
    assert len(pieces) > 100 or seconds < 1, seconds

    cleared = load()
    if drop and rings_break_drop(pieces[0], drop):
        assert [each.entry() for each in cleared] == [each.entry() for each in pieces]
        return
    check_sheet(cleared, drop)
    assert {each.name: loop(each) for each in cleared if each.rod} == {each.name: loop(each) for each in pieces if each.rod}
    assert all(worst_gap(one, other) is None for index, one in enumerate(cleared) for other in cleared[:index])
    assert not any(too_close_above(each) for each in cleared)

    weigh(pieces)
    measure(pieces)
    before, after = ({each.name: each.bottom for each in listed if drop and each.bottom > drop} for listed in (pieces, cleared))
    assert len(cleared) == len(pieces) and after == before


def small_sheets(rng):
    """The pieces are crowded, so these have every kind of warning but the drop's."""
    for _ in range(200):
        check_sheet(random_mobile(rng, rng.randint(1, 25), longest=rng.choice([40, 400]), heaviest=300))


def largest_sheets(rng):
    """1,000 pieces, up to the limits of length and weight, in a bushy mobile and in one long cascade."""
    for is_cascade in [False, True]:
        check_sheet(random_mobile(rng, 1000, longest=100_000, heaviest=1_000_000, is_cascade=is_cascade))


def sheets_with_a_drop(rng):
    """The lengths are tiny, so pieces often tie for lowest, or end just at the drop."""
    for _ in range(100):
        check_sheet(random_mobile(rng, rng.randint(1, 25), longest=8, heaviest=300), drop=rng.randint(1, 30))


def clearing(rng):
    """k on 100 pieces, from two to a rod to all on one, with no drop, a tight one and a roomy one. Then on 1,000."""
    for per_rod in [2, 3, 10, 99]:
        for drop in [None, 700, 2500]:
            check_clearing(ordinary_mobile(rng, 100, per_rod), drop)
    check_clearing(ordinary_mobile(rng, 1000, per_rod=2), drop=None)


def small_sheets_with_loops(rng):
    """The wire is heavy enough for loops to count in the loads, and the rings outgrow the shorter strings."""
    for _ in range(200):
        pieces = random_mobile(rng, rng.randint(1, 25), longest=rng.choice([40, 400]), heaviest=3000)
        check_sheet(with_loops(rng, pieces, longest=40))


def largest_sheets_with_loops(rng):
    """The largest sheets again, with loops up to their limit."""
    for is_cascade in [False, True]:
        pieces = random_mobile(rng, 1000, longest=100_000, heaviest=1_000_000, is_cascade=is_cascade)
        check_sheet(with_loops(rng, pieces, longest=1000))


def clearing_with_loops(rng):
    """k on 100 pieces, whose rings can break the drop, or have no drop to break, or fit their strings. Then on 1,000."""
    for per_rod in [2, 3, 10, 99]:
        for longest, drop in [(1000, 700), (1000, None), (135, 700)]:
            check_clearing(with_loops(rng, ordinary_mobile(rng, 100, per_rod), longest), drop)
    check_clearing(with_loops(rng, ordinary_mobile(rng, 1000, per_rod=2), longest=1000), drop=None)


def main():
    rng = random.Random(1)
    small_sheets(rng)
    largest_sheets(rng)
    sheets_with_a_drop(rng)
    clearing(rng)
    small_sheets_with_loops(rng)
    largest_sheets_with_loops(rng)
    clearing_with_loops(rng)


main()
