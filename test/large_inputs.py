#!/usr/bin/env python3
"""Checks that the built program gets the largest inputs right, and that it's quick enough."""
import hashlib
import math
import os
import random

from program import TOLERANCE, file_of, joined_moves, laps_in, run


def around_origin(radius, angles):
    return [complex(math.cos(angle), math.sin(angle)) * radius for angle in angles]


def curved_slot(radius, other_radius, angles):
    return around_origin(radius, angles) + around_origin(other_radius, reversed(angles))


def round_grille():
    """The file of 100 concentric slots, whose rectangles all lie inside each other."""
    angles = [math.radians(10 + 340 * step / 300) for step in range(301)]
    slots = (curved_slot(20 + 10 * i, 27 + 10 * i, angles) for i in range(100))
    return "".join("hole\n" + file_of(slot, decimals=4) for slot in slots)


def timed(*arguments, text):
    """Also returns the seconds of processor time that the run took, which a busy machine spares."""
    before = os.times().children_user
    return run(*arguments, text=text), os.times().children_user - before


def check_largest_lead():
    """A curved hole of 200,000 corners, whose lead is cut short by the metal in its middle."""
    angles = [math.tau * (0.05 + 0.9 * i / 100_000) for i in range(100_001)]
    hole = curved_slot(1000, 950, angles)
    result = run("path", "-", "--radius", 3, "--lead", 100, text="hole\n" + file_of(hole))
    assert result.returncode == 0, result.stderr
    assert abs(abs(joined_moves(result.stdout)[0][0]) - 975) <= TOLERANCE


def check_many_holes():
    """A sheet with 22,500 windows in no order, which mustn't be compared pair by pair."""
    places = [complex(x, y) * 20 for x in range(150) for y in range(150)]
    random.Random(1).shuffle(places)
    sheet = "".join("hole\n" + file_of([at, at + 10, at + 10 + 10j, at + 10j]) for at in places)
    result = run("path", "-", "--radius", 3, text=sheet)
    assert [moves[0][0] for _, moves in laps_in(result.stdout)] == [at + 3 + 3j for at in places]

    result = run("path", "-", "--radius", 3, "--lead", 100, text=sheet)
    assert [moves[0][0] for _, moves in laps_in(result.stdout)] == [at + 5 + 5j for at in places]

    result = run("compare", "-", "--radius", 3, text=sheet)
    assert result.stdout.splitlines()[3].split() == ["new", "3.000", "3.000", "360000.000"]


def check_round_grille():
    """`compare` keeps up with `path`, though the outlines wind around each other."""
    grille = round_grille()
    path, path_time = timed("path", "-", "--radius", 3, text=grille)
    compared, compare_time = timed("compare", "-", "--radius", 3, text=grille)
    assert (path.returncode, compared.returncode) == (0, 0)
    assert compared.stdout.splitlines()[2:4] == [
        "old     0.455     3.000  614498.284",
        "new     3.000     3.000  614357.949",
    ]

    # The rest is 130 lines on where the old path cuts in.
    digest = "54f46f5b4b18982e60e880e9f0d51702ece2967bd9e7985da23698fdde9899b2"
    assert hashlib.sha256(compared.stdout.encode()).hexdigest() == digest
    assert compare_time < 10 * path_time, (compare_time, path_time)


def check_largest_outline():
    """A wheel of 200,000 corners that fills the table, with the largest cutter and a usual one."""
    angles = [math.tau * i / 200_000 for i in range(200_000)]
    wheel = file_of(around_origin(10_000, angles))
    result = run("path", "-", "--radius", 1000, text=wheel)
    assert result.returncode == 0, result.stderr
    assert all(abs(abs(move[0]) - 11_000) <= TOLERANCE for move in joined_moves(result.stdout))

    result = run("compare", "-", "--radius", 3, text=wheel)
    assert result.stdout.splitlines()[3].split()[:3] == ["new", "3.000", "3.000"], result.stdout

    result = run("path", "-", "--radius", 1000, text="hole\n" + wheel)
    assert result.returncode == 0, result.stderr
    assert all(abs(abs(move[0]) - 9_000) <= TOLERANCE for move in joined_moves(result.stdout))

    small = file_of(around_origin(999, angles))
    result = run("path", "-", "--radius", 1000, text="hole\n" + small)
    assert result.stderr == "cutter: the hole at line 1 is too small for the cutter\n"


def check_finely_drawn_slot():
    """A shallow slot in a turned plate, whose every side is drawn with 10,000 points."""
    for width, exit_code in (5.999, 1), (6, 0):
        plate = [0, 20j, 10 + 20j, 10 + 19j, 10 + width + 19j, 10 + width + 20j, 30 + 20j, 30]
        points = [
            (plate[i - 1] + (corner - plate[i - 1]) * step / 10_000) * (0.6 + 0.8j)
            for i, corner in enumerate(plate)
            for step in range(10_000)
        ]
        result = run("path", "-", "--radius", 3, text=file_of(points))
        assert result.returncode == exit_code, (width, result.stderr)
        assert result.stderr.count("is too narrow") == exit_code, (width, result.stderr)


check_largest_lead()
check_many_holes()
check_round_grille()
check_finely_drawn_slot()
check_largest_outline()
