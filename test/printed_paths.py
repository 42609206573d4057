#!/usr/bin/env python3
"""Judges the paths that the built program, $PROGRAM, prints, from their text alone."""
import hashlib
import math
import os
import random
import subprocess

TOLERANCE = 0.001


def run(*arguments, text=""):
    command = [os.environ["PROGRAM"], *map(str, arguments)]
    return subprocess.run(command, input=text, capture_output=True, text=True, timeout=300)


def file_of(corners):
    return "".join(f"{corner.real:.9f} {corner.imag:.9f}\n" for corner in corners)


def points_in(words):
    return [complex(float(x), float(y)) for x, y in zip(words[::2], words[1::2])]


def joined_moves(output):
    """Returns each move's points, once it's seen that the moves join digit for digit."""
    moves = [line.split() for line in output.splitlines() if not line.startswith("#")]
    assert moves
    for i, move in enumerate(moves):
        assert (move[0], len(move)) in (("line", 5), ("arc", 7)), move
        assert move[1:3] == moves[i - 1][3:5], (moves[i - 1], move)
    return [points_in(move[1:]) for move in moves]


def place_along(move, share):
    if len(move) == 2:
        return move[0] + (move[1] - move[0]) * share
    start, end, center = move
    ratio = (start - center) / (end - center)
    angle = math.atan2(ratio.imag, ratio.real) % math.tau * share
    return center + (start - center) * complex(math.cos(angle), -math.sin(angle))


def distance_to_edge(place, start, end):
    share = min(max(((place - start) / (end - start)).real, 0), 1)
    return abs(place - start - (end - start) * share)


def laps(places, point):
    """Returns how many times a closed line goes clockwise around a point."""
    turns = [(places[i - 1] - point) / (place - point) for i, place in enumerate(places)]
    return round(sum(math.atan2(turn.imag, turn.real) for turn in turns) / math.tau)


def check_made_up_outlines():
    accepted = 0
    for shape in "wedge star bracket claw clover comb keyhole".split():
        for seed, radius in enumerate([0.01, 0.79375, 3, 40]):
            lines = run("outline", shape, seed).stdout.splitlines()[1:]

            # The scaling takes the corners off the program's grid.
            corners = [point * 1.0000123 for point in points_in(" ".join(lines).split())]
            result = run("path", "-", "--radius", radius, text=file_of(corners))
            if result.returncode == 1:
                assert result.stdout == "" and "is too narrow" in result.stderr
                assert radius >= 3, (shape, seed)
                continue

            assert result.returncode == 0, result.stderr
            accepted += 1
            moves = joined_moves(result.stdout)
            places = [place_along(move, quarter / 4) for move in moves for quarter in range(4)]
            for place in places:
                distance = min(
                    distance_to_edge(place, corners[i - 1], corner)
                    for i, corner in enumerate(corners)
                )
                assert abs(distance - radius) <= TOLERANCE, (shape, seed, place, distance)
            assert all(laps(places, corner) == 1 for corner in corners), (shape, seed)
    assert accepted >= 18


def laps_in(output):
    """Returns each lap's title and moves, once it's seen that the lifts join them exactly."""
    lines = output.splitlines()[1:]
    moves = [line.split() for line in lines if not line.startswith("#")]
    assert all(move[1:3] == before[3:5] for before, move in zip(moves, moves[1:]))
    texts = [[]]
    for line in lines:
        if line.startswith("lift "):
            texts.append([])
        else:
            texts[-1].append(line)
    return [(text[0], joined_moves("\n".join(text))) for text in texts]


def check_made_up_holes():
    """Three made-up holes in a plate, whose edges are within a hair of the first one."""
    accepted = 0
    shapes = "bracket clover comb keyhole".split()  # In a hole, the others' points are slots.
    for seed, radius in enumerate([0.01, 0.79375, 1.5, 3] * 5):
        holes = []
        for i, shape in enumerate(random.Random(seed).sample(shapes, 3)):
            lines = run("outline", shape, seed).stdout.splitlines()[1:]
            holes.append([point + 300 * i for point in points_in(" ".join(lines).split())])
        left = min(corner.real for corner in holes[0]) - 0.0001
        plate = [complex(left, -200), complex(left, 200), 800 + 200j, 800 - 200j]
        text = "hole\n".join(map(file_of, [plate, *holes]))
        result = run("path", "-", "--radius", radius, text=text)
        if result.returncode == 1:
            assert result.stdout == "" and result.stderr.startswith("cutter: in the hole at line ")
            continue

        assert result.returncode == 0, result.stderr
        accepted += 1
        cut = laps_in(result.stdout)
        starts = [i + 1 for i, line in enumerate(text.splitlines()) if line == "hole"]
        titles = [f"# hole at line {i}" for i in starts] + ["# outside"]
        assert [title for title, _ in cut] == titles
        for own, (_, moves) in zip([*holes, plate], cut):
            for place in (place_along(move, half / 2) for move in moves for half in range(2)):
                distance = min(
                    distance_to_edge(place, outline[i - 1], corner)
                    for outline in [*holes, plate]
                    for i, corner in enumerate(outline)
                )
                assert abs(distance - radius) <= TOLERANCE, (seed, place, distance)
                assert abs(laps(own, place)) == (own is not plate), (seed, place)
    assert accepted >= 12, accepted


def check_leads():
    """Made-up holes in a plate. Some have metal between the lap's start and their middle."""
    whole = shortened = 0
    plate = [-200 - 200j, -200 + 200j, 200 + 200j, 200 - 200j]
    for shape in "bracket clover comb keyhole".split():
        for seed, (radius, lead) in enumerate([(0.01, 100), (0.79375, 2), (1.5, 30), (3, 100)] * 2):
            hole = points_in(" ".join(run("outline", shape, seed).stdout.splitlines()[1:]).split())
            text = file_of(plate) + "hole\n" + file_of(hole)
            plain = run("path", "-", "--radius", radius, text=text)
            led = run("path", "-", "--radius", radius, "--lead", lead, text=text)
            assert (led.returncode, led.stderr) == (plain.returncode, plain.stderr), (shape, seed)
            if plain.returncode == 1:
                continue

            (_, inside), (_, outside) = laps_in(led.stdout)
            (_, plain_inside), (_, plain_outside) = laps_in(plain.stdout)
            assert outside[1:-1] == plain_outside
            assert abs(outside[0][0] + lead - plain_outside[0][0]) < 1e-9
            assert plain_inside in (inside, inside[1:-1]), (shape, seed)

            entry, start = inside[0][0], plain_inside[0][0]
            for place in (place_along([entry, start], step / 100) for step in range(100)):
                gap = min(distance_to_edge(place, *edge) for edge in zip(hole[-1:] + hole, hole))
                assert gap >= radius - TOLERANCE and laps(hole, place) != 0, (shape, seed)

            xs, ys = [corner.real for corner in hole], [corner.imag for corner in hole]
            way = complex(min(xs) + max(xs), min(ys) + max(ys)) / 2 - start
            if abs(start + way * min(lead / abs(way), 1) - entry) < 0.0001:
                whole += 1
            else:
                shortened += 1
    assert whole >= 8 and shortened >= 4, (whole, shortened)


def check_largest_lead():
    """A curved hole of 200,000 corners, whose lead is cut short by the metal in its middle."""
    angles = [math.tau * (0.05 + 0.9 * i / 100_000) for i in range(100_001)]
    ring = [complex(math.cos(angle), math.sin(angle)) for angle in angles]
    hole = [point * 1000 for point in ring] + [point * 950 for point in reversed(ring)]
    result = run("path", "-", "--radius", 3, "--lead", 100, text="hole\n" + file_of(hole))
    assert result.returncode == 0, result.stderr
    assert abs(abs(joined_moves(result.stdout)[0][0]) - 975) <= TOLERANCE


def check_many_holes():
    """A sheet with 22,500 windows in no order, which mustn't be compared pair by pair."""
    places = [complex(x, y) * 20 for x in range(150) for y in range(150)]
    random.Random(1).shuffle(places)
    sheet = "".join("hole\n" + file_of([at, at + 10, at + 10 + 10j, at + 10j]) for at in places)
    result = run("path", "-", "--radius", 3, text=sheet)
    assert [moves[0][0] for _, moves in laps_in(result.stdout)] == [at + 3 + 3j for at in places]

    result = run("path", "-", "--radius", 3, "--lead", 100, text=sheet)
    assert [moves[0][0] for _, moves in laps_in(result.stdout)] == [at + 5 + 5j for at in places]

    result = run("compare", "-", "--radius", 3, text=sheet)
    assert result.stdout.splitlines()[3].split() == ["new", "3.000", "3.000", "360000.000"]


def timed(*arguments, text):
    """Also returns the seconds of processor time that the run took, which a busy machine spares."""
    before = os.times().children_user
    return run(*arguments, text=text), os.times().children_user - before


def check_round_grille():
    """100 concentric slots, whose rectangles all lie inside each other."""
    grille = ""
    for i in range(100):
        grille += "hole\n"
        for radius, steps in (20 + 10 * i, range(301)), (27 + 10 * i, range(300, -1, -1)):
            for angle in (math.radians(10 + 340 * step / 300) for step in steps):
                grille += f"{radius * math.cos(angle):.4f} {radius * math.sin(angle):.4f}\n"

    path, path_time = timed("path", "-", "--radius", 3, text=grille)
    compared, compare_time = timed("compare", "-", "--radius", 3, text=grille)
    assert (path.returncode, compared.returncode) == (0, 0)
    assert compared.stdout.splitlines()[2:4] == [
        "old     0.455     3.000  614498.284",
        "new     3.000     3.000  614357.949",
    ]

    # The rest is 130 lines on where the old path cuts in.
    digest = "54f46f5b4b18982e60e880e9f0d51702ece2967bd9e7985da23698fdde9899b2"
    assert hashlib.sha256(compared.stdout.encode()).hexdigest() == digest
    assert compare_time < 10 * path_time, (compare_time, path_time)


def check_largest_outline():
    """A wheel of 200,000 corners that fills the table, with the largest cutter and a usual one."""
    angles = [math.tau * i / 200_000 for i in range(200_000)]
    wheel = file_of(complex(math.cos(angle), math.sin(angle)) * 10_000 for angle in angles)
    result = run("path", "-", "--radius", 1000, text=wheel)
    assert result.returncode == 0, result.stderr
    assert all(abs(abs(move[0]) - 11_000) <= TOLERANCE for move in joined_moves(result.stdout))

    result = run("compare", "-", "--radius", 3, text=wheel)
    assert result.stdout.splitlines()[3].split()[:3] == ["new", "3.000", "3.000"], result.stdout

    result = run("path", "-", "--radius", 1000, text="hole\n" + wheel)
    assert result.returncode == 0, result.stderr
    assert all(abs(abs(move[0]) - 9_000) <= TOLERANCE for move in joined_moves(result.stdout))

    small = file_of(complex(math.cos(angle), math.sin(angle)) * 999 for angle in angles)
    result = run("path", "-", "--radius", 1000, text="hole\n" + small)
    assert result.stderr == "cutter: the hole at line 1 is too small for the cutter\n"


def check_finely_drawn_slot():
    """A shallow slot in a turned plate, whose every side is drawn with 10,000 points."""
    for width, exit_code in (5.999, 1), (6, 0):
        plate = [0, 20j, 10 + 20j, 10 + 19j, 10 + width + 19j, 10 + width + 20j, 30 + 20j, 30]
        points = [
            (plate[i - 1] + (corner - plate[i - 1]) * step / 10_000) * (0.6 + 0.8j)
            for i, corner in enumerate(plate)
            for step in range(10_000)
        ]
        result = run("path", "-", "--radius", 3, text=file_of(points))
        assert result.returncode == exit_code, (width, result.stderr)
        assert result.stderr.count("is too narrow") == exit_code, (width, result.stderr)


check_made_up_outlines()
check_made_up_holes()
check_leads()
check_largest_lead()
check_many_holes()
check_round_grille()
check_finely_drawn_slot()
check_largest_outline()
