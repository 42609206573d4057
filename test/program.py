"""Runs the built program, $PROGRAM, and reads what it prints. A point is a complex number."""
import os
import subprocess

TOLERANCE = 0.001


def run(*arguments, text=""):
    command = [os.environ["PROGRAM"], *map(str, arguments)]
    return subprocess.run(command, input=text, capture_output=True, text=True, timeout=300)


def file_of(corners, decimals=9):
    return "".join(f"{at.real:.{decimals}f} {at.imag:.{decimals}f}\n" for at in corners)


def points_in(words):
    return [complex(float(x), float(y)) for x, y in zip(words[::2], words[1::2])]


def joined_moves(output):
    """Returns each move's points, once it's seen that the moves join digit for digit."""
    moves = [line.split() for line in output.splitlines() if not line.startswith("#")]
    assert moves
    for i, move in enumerate(moves):
        assert (move[0], len(move)) in (("line", 5), ("arc", 7)), move
        assert move[1:3] == moves[i - 1][3:5], (moves[i - 1], move)
    return [points_in(move[1:]) for move in moves]


def laps_in(output):
    """Returns each lap's title and moves, once it's seen that the lifts join them exactly."""
    lines = output.splitlines()[1:]
    moves = [line.split() for line in lines if not line.startswith("#")]
    assert all(move[1:3] == before[3:5] for before, move in zip(moves, moves[1:]))
    texts = [[]]
    for line in lines:
        if line.startswith("lift "):
            texts.append([])
        else:
            texts[-1].append(line)
    return [(text[0], joined_moves("\n".join(text))) for text in texts]
