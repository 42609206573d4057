#!/usr/bin/env python3
"""Judges the paths that the built program, $PROGRAM, prints, from their text alone."""
import math
import os
import subprocess

TOLERANCE = 0.001


def run(*arguments, text=""):
    command = [os.environ["PROGRAM"], *map(str, arguments)]
    return subprocess.run(command, input=text, capture_output=True, text=True, timeout=300)


def file_of(corners):
    return "".join(f"{corner.real:.9f} {corner.imag:.9f}\n" for corner in corners)


def points_in(words):
    return [complex(float(x), float(y)) for x, y in zip(words[::2], words[1::2])]


def joined_moves(output):
    """Returns each move's points, once it's seen that the moves join digit for digit."""
    moves = [line.split() for line in output.splitlines() if not line.startswith("#")]
    assert moves
    for i, move in enumerate(moves):
        assert (move[0], len(move)) in (("line", 5), ("arc", 7)), move
        assert move[1:3] == moves[i - 1][3:5], (moves[i - 1], move)
    return [points_in(move[1:]) for move in moves]


def place_along(move, share):
    if len(move) == 2:
        return move[0] + (move[1] - move[0]) * share
    start, end, center = move
    ratio = (start - center) / (end - center)
    angle = math.atan2(ratio.imag, ratio.real) % math.tau * share
    return center + (start - center) * complex(math.cos(angle), -math.sin(angle))


def distance_to_edge(place, start, end):
    share = min(max(((place - start) / (end - start)).real, 0), 1)
    return abs(place - start - (end - start) * share)


def laps(places, point):
    """Returns how many times a closed line goes clockwise around a point."""
    turns = [(places[i - 1] - point) / (place - point) for i, place in enumerate(places)]
    return round(sum(math.atan2(turn.imag, turn.real) for turn in turns) / math.tau)


def check_made_up_outlines():
    accepted = 0
    for shape in "wedge star bracket claw clover comb keyhole".split():
        for seed, radius in enumerate([0.01, 0.79375, 3, 40]):
            lines = run("outline", shape, seed).stdout.splitlines()[1:]

            # The scaling takes the corners off the program's grid.
            corners = [point * 1.0000123 for point in points_in(" ".join(lines).split())]
            result = run("path", "-", "--radius", radius, text=file_of(corners))
            if result.returncode == 1:
                assert result.stdout == "" and "is too narrow" in result.stderr
                assert radius >= 3, (shape, seed)
                continue

            assert result.returncode == 0, result.stderr
            accepted += 1
            moves = joined_moves(result.stdout)
            places = [place_along(move, quarter / 4) for move in moves for quarter in range(4)]
            for place in places:
                distance = min(
                    distance_to_edge(place, corners[i - 1], corner)
                    for i, corner in enumerate(corners)
                )
                assert abs(distance - radius) <= TOLERANCE, (shape, seed, place, distance)
            assert all(laps(places, corner) == 1 for corner in corners), (shape, seed)
    assert accepted >= 18


def check_largest_outline():
    """A wheel of 200,000 corners that fills the table, with the largest cutter and a usual one."""
    angles = [math.tau * i / 200_000 for i in range(200_000)]
    wheel = file_of(complex(math.cos(angle), math.sin(angle)) * 10_000 for angle in angles)
    result = run("path", "-", "--radius", 1000, text=wheel)
    assert result.returncode == 0, result.stderr
    assert all(abs(abs(move[0]) - 11_000) <= TOLERANCE for move in joined_moves(result.stdout))

    result = run("compare", "-", "--radius", 3, text=wheel)
    assert result.stdout.splitlines()[3].split()[:3] == ["new", "3.000", "3.000"], result.stdout


def check_finely_drawn_slot():
    """A shallow slot in a turned plate, whose every side is drawn with 10,000 points."""
    for width, exit_code in (5.999, 1), (6, 0):
        plate = [0, 20j, 10 + 20j, 10 + 19j, 10 + width + 19j, 10 + width + 20j, 30 + 20j, 30]
        points = [
            (plate[i - 1] + (corner - plate[i - 1]) * step / 10_000) * (0.6 + 0.8j)
            for i, corner in enumerate(plate)
            for step in range(10_000)
        ]
        result = run("path", "-", "--radius", 3, text=file_of(points))
        assert result.returncode == exit_code, (width, result.stderr)
        assert result.stderr.count("is too narrow") == exit_code, (width, result.stderr)


check_made_up_outlines()
check_finely_drawn_slot()
check_largest_outline()
