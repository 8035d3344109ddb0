#!/usr/bin/env python3
# Gives the built program, $PROGRAM, drawers of thousands of trinkets, and holds each plan to the
# rules. It goes only by the printed text, and by the weights that it put in the drawer.
import hashlib
import math
import random
import re

import program

ARM = re.compile(r"┬ pivot at (\d+)/(\d+) \((over 99\.9|[\d.]+)%\): (\d+) g × (\d+) = (\d+) g × (\d+)")
PIECE = re.compile(r"─ (.+): (\d+) g")


def least_difference(weights):
    totals = 1
    for weight in weights:
        totals |= totals << weight
    whole = sum(weights)
    lighter = (totals & ((2 << whole // 2) - 1)).bit_length() - 1
    return whole - 2 * lighter


# Moving trinkets across changes the difference by a multiple of twice their common divisor, so one
# of no more than that divisor can't be beaten. That spares a search that takes minutes at 50,000.
def is_most_even(difference, weights):
    if len(weights) > 2000 and 0 <= difference <= math.gcd(*weights):
        return True
    return difference == least_difference(weights)


# Reads one branch from the lines, checks its arms, and returns its (name, grams) pairs.
def read_branch(lines, opening, margin):
    line = next(lines)
    assert line.startswith(opening), line
    if piece := PIECE.fullmatch(line, len(opening)):
        return [(piece[1], int(piece[2]))]

    pivot, length, percent, *sides = ARM.fullmatch(line, len(opening)).groups()
    pivot, length = int(pivot), int(length)
    left = read_branch(lines, margin + "├─", margin + "│ ")
    right = read_branch(lines, margin + "└─", margin + "  ")
    left_grams, right_grams = (sum(grams for _, grams in side) for side in (left, right))

    assert 0 < pivot < length, line
    assert left_grams * pivot == right_grams * (length - pivot), line
    assert list(map(int, sides)) == [left_grams, pivot, right_grams, length - pivot], line
    assert (percent == "over 99.9") == (10_000 * pivot >= 9995 * length), line
    if percent != "over 99.9":
        assert 0 < float(percent) < 100 and abs(float(percent) - 100 * pivot / length) < 0.0501, line
    assert is_most_even(right_grams - left_grams, [grams for _, grams in left + right]), line
    return left + right


# The rules allow many plans, and `digest` pins the one that this drawer has to keep getting.
def check(title, digest, weights):
    drawer = [(f"trinket {i}", grams) for i, grams in enumerate(weights)]
    plan = program.output(title, "".join(f"{name}: {grams}\n" for name, grams in drawer))

    heading, tree = plan.split("\n\n")
    assert heading.startswith(f"{len(weights)} trinkets, {sum(weights)} g in all.\n"), heading
    lines = iter(tree.splitlines())
    assert sorted(read_branch(lines, "", "")) == sorted(drawer), title
    assert next(lines, None) is None, title
    assert hashlib.sha256(plan.encode()).hexdigest()[:12] == digest, title


rng = random.Random(1)
check("any weight", "b1dca872fbfe", [rng.randint(1, 1000) for _ in range(2000)])
check("heaviest first", "2ff9f9cc8a86", sorted((rng.randint(1, 1000) for _ in range(2000)), reverse=True))
check("a kilogram each", "8ccac2d9fb0b", [1000] * 2000)
check("no even split", "b9ecb56247e1", [1000] * 1999 + [1])
check("whole words", "a3832f96de56", [64 * rng.randint(1, 15) for _ in range(2000)])
check("light beads", "2552f84ed6f9", [rng.randint(1, 5) for _ in range(2000)])
check("beads and an anvil", "e9a9bbcfd3ab", [rng.randint(1, 5) for _ in range(1999)] + [50_000])
check("steps of 5 g", "2ea2a838b5cf", [5 * rng.randint(1, 200) for _ in range(2000)])
kinds = [rng.randint(1, 1000) for _ in range(12)]
check("a dozen kinds", "acd51a89809e", [rng.choice(kinds) for _ in range(2000)])
check("50,000 of any weight", "ab36f15515a2", [rng.randint(1, 1000) for _ in range(50_000)])
check("50,000 in steps of 5 g", "f303da8add47", [5 * rng.randint(1, 200) for _ in range(50_000)])
check("50,000 of a dozen kinds", "c3f90fdd02ef", [rng.choice(kinds) for _ in range(50_000)])

# Every total is a multiple of 3 or one more, and half is neither. So no search can stop early, and
# few of the weights are equal.
thirds = [3 * rng.randint(1, 333) for _ in range(1998)]
check("many weights and no even split", "f43ecb6da7d2", thirds + [1, 3 if sum(thirds) % 2 == 0 else 6])

# These have fewer trinkets, since this script's own search is slow on such weights.
check("up to the heaviest weight", "a98eb7117761", [rng.randint(1, 100_000) for _ in range(299)] + [100_000])
check("the heaviest weight and no even split", "4ebdac8a7e1e", [100_000] * 199 + [1])
