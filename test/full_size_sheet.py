#!/usr/bin/env python3
# Has the built program, $PROGRAM, make build sheets for two thousand trinkets, and builds each one
# from its text, in exact fractions. The tree has to be the one that the plain plan prints, and a
# refusal has to be for the first arm in that tree that can't be cut.
import bisect
import math
import random
import re
from collections import namedtuple
from fractions import Fraction

import program

ARM = re.compile(r"Arm (\d+): cut (\d+) mm, mark (\d+\.\d) mm \((\d+/\d+)\), weighs (\d+\.\d{3}) g")

# `radius` is how far the load can really swing, and `reach` is the sheet's figure for that, which
# is rounded up at each trinket and arm. `tree` lists its arms and trinkets in the plain plan's order.
Load = namedtuple("Load", "grams radius reach tree")


def text_of(drawer):
    return "".join(f"{name}: {grams} g, {width} mm\n" for name, grams, width in drawer)


def plain_tree(drawer):
    lines = program.output("  its plain plan", text_of(drawer)).split("\n\n")[1].splitlines()
    return ["┬" if "┬" in line else line.split("─ ")[1] for line in lines]


def trinket_load(name, grams, width):
    return Load(grams, Fraction(width, 2), math.ceil(width / 2), [f"{name}: {grams} g"])


def balance_point(length, left, right, rod):
    own = Fraction(rod * length, 1000)
    return (right.grams * length + own * length / 2) / (left.grams + own + right.grams)


def can_tie(length, left, right, rod):
    return 5 <= balance_point(length, left, right, rod) <= length - 5


def arm_load(length, to_left, left, right, rod):
    return Load(
        left.grams + Fraction(rod * length, 1000) + right.grams,
        max(to_left + left.radius, length - to_left + right.radius),
        math.ceil(max(to_left + left.reach, length - to_left + right.reach)),
        ["┬"] + left.tree + right.tree,
    )


# Returns the length before it's rounded, and the one to cut.
def lengths(left, right, gap, rod, step):
    clear = range(left.reach + gap + right.reach, 10**10)
    least = clear[bisect.bisect(clear, False, key=lambda mm: can_tie(mm, left, right, rod))]
    nearest = step * math.floor(Fraction(least, step) + Fraction(1, 2))
    is_safe = nearest - left.radius - right.radius >= gap and can_tie(nearest, left, right, rod)
    return least, nearest if is_safe else nearest + step


# Returns how many arms were rounded down.
def check(title, drawer, gap, rod, step=None):
    options = ["--build", "--gap", str(gap), "--rod", str(rod)]
    options += ["--step", str(step)] if step else []
    step = step or 1
    *lines, last = program.output(title, text_of(drawer), options).splitlines()

    # Hanging a load takes it off the bench, so it can't be hung twice, or before it's made.
    bench = {f"{name}: {g} g, {mm} mm": trinket_load(name, g, mm) for name, g, mm in drawer}
    total_length = rounded_down = 0
    for at in range(0, len(lines), 3):
        line, left_line, right_line = lines[at : at + 3]
        number, length, mark, share, weighs = ARM.fullmatch(line).groups()
        left = bench.pop(re.fullmatch("  left: (.+)", left_line)[1])
        right = bench.pop(re.fullmatch("  right: (.+)", right_line)[1])
        length = int(length)
        own = Fraction(rod * length, 1000)
        to_left = length * Fraction(share)
        to_right = length - to_left

        assert int(number) == at // 3 + 1, line
        assert length - left.radius - right.radius >= gap, line
        assert left.grams * to_left == right.grams * to_right + own * (to_right - to_left) / 2, line
        assert min(to_left, to_right) >= 5 and length <= 100_000, line
        unrounded, expected = lengths(left, right, gap, rod, step)
        assert length == expected and length % step == 0, line
        assert str(Fraction(share)) == share and Fraction(mark) == round(to_left, 1), line
        assert Fraction(weighs) == left.grams + own + right.grams, line

        total_length += length
        rounded_down += length < unrounded
        bench[f"arm {number}"] = arm_load(length, to_left, left, right, rod)

    [top] = bench.values()
    assert top.tree == plain_tree(drawer), title
    assert last == f"Rod: {total_length} mm. Turning circle: {2 * top.reach} mm.", last
    return rounded_down


def in_words(load):
    trinkets = [line.removesuffix(" g").split(": ") for line in load.tree if line != "┬"]
    what = trinkets[0][0] if len(trinkets) == 1 else f"{len(trinkets)} trinkets"
    return f"{what} ({sum(int(grams) for _, grams in trinkets)} g)"


# Yields the loads of each arm of the plain plan that's too long, in the order that they're made.
def arms_too_long(tree, bench, gap, rod, step):
    line = next(tree)
    if line != "┬":
        return bench[line]
    left = yield from arms_too_long(tree, bench, gap, rod, step)
    right = yield from arms_too_long(tree, bench, gap, rod, step)
    _, length = lengths(left, right, gap, rod, step)
    if length > 100_000:
        yield f"{in_words(left)} opposite {in_words(right)}"
    return arm_load(length, balance_point(length, left, right, rod), left, right, rod)


def check_refused(title, drawer, gap=10, rod=0, step=1):
    options = ["--build", "--gap", str(gap), "--rod", str(rod), "--step", str(step)]
    result = program.run(title, text_of(drawer), options)
    bench = {f"{name}: {g} g": trinket_load(name, g, mm) for name, g, mm in drawer}
    loads = next(arms_too_long(iter(plain_tree(drawer)), bench, gap, rod, step))
    message = f"mobile: an arm would be over 100000 mm long; it hangs {loads}\n"
    assert (result.returncode, result.stdout, result.stderr) == (1, "", message), result.stderr


def drawer_of(weights, narrowest, widest):
    return [(f"trinket {i}", g, rng.randint(narrowest, widest)) for i, g in enumerate(weights)]


def between(lightest, heaviest):
    return [rng.randint(lightest, heaviest) for _ in range(2000)]


rng = random.Random(1)
check("up to a kilogram", drawer_of(between(200, 1000), 1, 30), gap=10, rod=25)
check("weightless rods", drawer_of(between(200, 1000), 1, 30), gap=0, rod=0)
check("beads on the heaviest rod", drawer_of(between(1, 5), 1, 30), gap=3, rod=1000)
check("up to the heaviest weight", drawer_of(between(50_000, 100_000), 1, 30), gap=10, rod=999)

# Every total is a multiple of 3 or one more, and half is neither, so no search can stop early.
thirds = [3 * rng.randint(100, 332) for _ in range(1998)]
thirds += [301, 303 if sum(thirds) % 2 == 0 else 306]
check("no even split", drawer_of(thirds, 1, 30), gap=10, rod=25)

# A thousand of these and their gaps come to just 100000 mm.
check("the longest arm", drawer_of([1000] * 2000, 90, 90), gap=10, rod=0)
check_refused("only the last arm is too long", drawer_of([1000] * 2000, 91, 91))
check_refused("the widest trinkets", drawer_of(between(1, 1000), 10_000, 10_000))

for step in 3, 10, 25:
    drawer = drawer_of(between(200, 1000), 1, 30)
    assert check(f"steps of {step} mm", drawer, gap=10, rod=25, step=step) > 0
check("steps on the heaviest rod", drawer_of(between(1, 5), 1, 30), gap=3, rod=1000, step=7)
check("steps at the heaviest weight", drawer_of(between(50_000, 100_000), 1, 30), 10, 999, step=10)
check("steps with no even split", drawer_of(thirds, 1, 30), gap=10, rod=25, step=10)

# These arms are all multiples of 50 mm already.
check("the longest arm, in steps", drawer_of([1000] * 2000, 90, 90), gap=10, rod=0, step=50)
check_refused("steps that make an arm too long", drawer_of([1000] * 2000, 90, 90), step=7)
check_refused("the largest step", drawer_of(between(1, 1000), 1, 30), step=1000)
check_refused("real rods under wide trinkets", drawer_of(between(1, 1000), 100, 300), rod=25)
check_refused("a bead among anvils", drawer_of([100_000] * 1999 + [1], 1, 30))
