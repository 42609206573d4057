#!/usr/bin/env python3
"""Judges the paths that the built program prints, from their text alone.

The geometry here is the script's own, so that it shares no mistake with the program's.
"""
import math
import random

from program import TOLERANCE, file_of, joined_moves, laps_in, points_in, run

HOLE_SHAPES = "bracket clover comb keyhole".split()  # In a hole, the others' points are slots.


def place_along(move, share):
    if len(move) == 2:
        return move[0] + (move[1] - move[0]) * share
    start, end, center = move
    ratio = (start - center) / (end - center)
    angle = math.atan2(ratio.imag, ratio.real) % math.tau * share
    return center + (start - center) * complex(math.cos(angle), -math.sin(angle))


def distance_to_edge(place, start, end):
    share = min(max(((place - start) / (end - start)).real, 0), 1)
    return abs(place - start - (end - start) * share)


def distance_to_outlines(place, outlines):
    return min(
        distance_to_edge(place, corners[i - 1], corner)
        for corners in outlines
        for i, corner in enumerate(corners)
    )


def winding_number(places, point):
    """Returns how many times a closed line goes clockwise around a point."""
    turns = [(places[i - 1] - point) / (place - point) for i, place in enumerate(places)]
    return round(sum(math.atan2(turn.imag, turn.real) for turn in turns) / math.tau)


def made_up(shape, seed):
    """Returns the corners of one of the program's made-up outlines."""
    lines = run("outline", shape, seed).stdout.splitlines()[1:]
    return points_in(" ".join(lines).split())


def check_made_up_outlines():
    accepted = 0
    for shape in "wedge star bracket claw clover comb keyhole".split():
        for seed, radius in enumerate([0.01, 0.79375, 3, 40]):
            # The scaling takes the corners off the program's grid.
            corners = [point * 1.0000123 for point in made_up(shape, seed)]
            result = run("path", "-", "--radius", radius, text=file_of(corners))
            if result.returncode == 1:
                assert result.stdout == "" and "is too narrow" in result.stderr
                assert radius >= 3, (shape, seed)
                continue

            assert result.returncode == 0, result.stderr
            accepted += 1
            moves = joined_moves(result.stdout)
            places = [place_along(move, quarter / 4) for move in moves for quarter in range(4)]
            for place in places:
                distance = distance_to_outlines(place, [corners])
                assert abs(distance - radius) <= TOLERANCE, (shape, seed, place, distance)
            assert all(winding_number(places, corner) == 1 for corner in corners), (shape, seed)
    assert accepted >= 18


def check_made_up_holes():
    """Three made-up holes in a plate, whose edges are within a hair of the first one."""
    accepted = 0
    for seed, radius in enumerate([0.01, 0.79375, 1.5, 3] * 5):
        holes = []
        for i, shape in enumerate(random.Random(seed).sample(HOLE_SHAPES, 3)):
            holes.append([point + 300 * i for point in made_up(shape, seed)])
        left = min(corner.real for corner in holes[0]) - 0.0001
        plate = [complex(left, -200), complex(left, 200), 800 + 200j, 800 - 200j]
        text = "hole\n".join(map(file_of, [plate, *holes]))
        result = run("path", "-", "--radius", radius, text=text)
        if result.returncode == 1:
            assert result.stdout == "" and result.stderr.startswith("cutter: in the hole at line ")
            continue

        assert result.returncode == 0, result.stderr
        accepted += 1
        cut = laps_in(result.stdout)
        starts = [i + 1 for i, line in enumerate(text.splitlines()) if line == "hole"]
        titles = [f"# hole at line {i}" for i in starts] + ["# outside"]
        assert [title for title, _ in cut] == titles
        for own, (_, moves) in zip([*holes, plate], cut):
            for place in (place_along(move, half / 2) for move in moves for half in range(2)):
                distance = distance_to_outlines(place, [*holes, plate])
                assert abs(distance - radius) <= TOLERANCE, (seed, place, distance)
                assert abs(winding_number(own, place)) == (own is not plate), (seed, place)
    assert accepted >= 12, accepted


def check_leads():
    """Made-up holes in a plate. Some have metal between the lap's start and their middle."""
    whole = shortened = 0
    plate = [-200 - 200j, -200 + 200j, 200 + 200j, 200 - 200j]
    for shape in HOLE_SHAPES:
        for seed, (radius, lead) in enumerate([(0.01, 100), (0.79375, 2), (1.5, 30), (3, 100)] * 2):
            hole = made_up(shape, seed)
            text = file_of(plate) + "hole\n" + file_of(hole)
            plain = run("path", "-", "--radius", radius, text=text)
            led = run("path", "-", "--radius", radius, "--lead", lead, text=text)
            assert (led.returncode, led.stderr) == (plain.returncode, plain.stderr), (shape, seed)
            if plain.returncode == 1:
                continue

            (_, inside), (_, outside) = laps_in(led.stdout)
            (_, plain_inside), (_, plain_outside) = laps_in(plain.stdout)
            assert outside[1:-1] == plain_outside
            assert abs(outside[0][0] + lead - plain_outside[0][0]) < 1e-9
            assert plain_inside in (inside, inside[1:-1]), (shape, seed)

            entry, start = inside[0][0], plain_inside[0][0]
            for place in (place_along([entry, start], step / 100) for step in range(100)):
                assert distance_to_outlines(place, [hole]) >= radius - TOLERANCE, (shape, seed)
                assert winding_number(hole, place) != 0, (shape, seed)

            xs, ys = [corner.real for corner in hole], [corner.imag for corner in hole]
            way = complex(min(xs) + max(xs), min(ys) + max(ys)) / 2 - start
            if abs(start + way * min(lead / abs(way), 1) - entry) < 0.0001:
                whole += 1
            else:
                shortened += 1
    assert whole >= 8 and shortened >= 4, (whole, shortened)


check_made_up_outlines()
check_made_up_holes()
check_leads()
