#!/usr/bin/env python3
# Gives the built program, $PROGRAM, drawers of two thousand trinkets, and holds each plan to the
# rules. It goes only by the printed text, and by the weights that it put in the drawer.
import os
import random
import re
import resource
import subprocess

ARM = re.compile(r"┬ pivot at (\d+)/(\d+) \(([\d.]+)%\): (\d+) g × (\d+) = (\d+) g × (\d+)")
PIECE = re.compile(r"─ (.+): (\d+) g")


def least_difference(weights):
    totals = 1
    for weight in weights:
        totals |= totals << weight
    whole = sum(weights)
    lighter = (totals & ((2 << whole // 2) - 1)).bit_length() - 1
    return whole - 2 * lighter


# Reads one branch from the lines, checks its arms, and returns its (name, grams) pairs.
def read_branch(lines, opening, margin):
    line = next(lines)
    assert line.startswith(opening), line
    if piece := PIECE.fullmatch(line, len(opening)):
        return [(piece[1], int(piece[2]))]

    pivot, length, percent, *sides = ARM.fullmatch(line, len(opening)).groups()
    pivot, length = int(pivot), int(length)
    left = read_branch(lines, margin + "├─", margin + "│ ")
    right = read_branch(lines, margin + "└─", margin + "  ")
    left_grams, right_grams = (sum(grams for _, grams in side) for side in (left, right))

    assert 0 < pivot < length, line
    assert left_grams * pivot == right_grams * (length - pivot), line
    assert list(map(int, sides)) == [left_grams, pivot, right_grams, length - pivot], line
    assert abs(float(percent) - 100 * pivot / length) < 0.0501, line
    assert right_grams - left_grams == least_difference([grams for _, grams in left + right]), line
    return left + right


def cpu_seconds_of_children():
    usage = resource.getrusage(resource.RUSAGE_CHILDREN)
    return usage.ru_utime + usage.ru_stime


def check(title, weights):
    drawer = [(f"trinket {i}", grams) for i, grams in enumerate(weights)]
    text = "".join(f"{name}: {grams}\n" for name, grams in drawer)
    start = cpu_seconds_of_children()
    plan = subprocess.check_output([os.environ["PROGRAM"]], input=text, encoding="utf-8")
    seconds = cpu_seconds_of_children() - start
    print(f"{title}: {seconds:.3f} s")
    assert seconds < 2, title

    heading, tree = plan.split("\n\n")
    assert heading.startswith(f"{len(weights)} trinkets, {sum(weights)} g in all.\n"), heading
    lines = iter(tree.splitlines())
    assert sorted(read_branch(lines, "", "")) == sorted(drawer), title
    assert next(lines, None) is None, title


rng = random.Random(1)
check("any weight", [rng.randint(1, 1000) for _ in range(2000)])
check("heaviest first", sorted((rng.randint(1, 1000) for _ in range(2000)), reverse=True))
check("a kilogram each", [1000] * 2000)
check("no even split", [1000] * 1999 + [1])
check("whole words", [64 * rng.randint(1, 15) for _ in range(2000)])
check("light beads", [rng.randint(1, 5) for _ in range(2000)])
check("beads and an anvil", [rng.randint(1, 5) for _ in range(1999)] + [50_000])
