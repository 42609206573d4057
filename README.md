# cutter

This command works out the path of a round milling cutter around the outside of a flat part and inside its holes. The cutter's center stays one radius from the part, to within a tolerance of 0.001 mm. It swings around each outside corner in an arc, and stops short in each inside one. If the part has a feature that's too narrow for the cutter, the command refuses it and says where that is.

It replaces a machine builder's older C routine, which extends the shifted edges until they meet. That routine is written here from SPEC.md's description, as src/old_offset.c, so the command can run it too, and show where its path shoots outward or cuts into the part.

## Getting a path
Build the command with `stet release -o out/cutter`, which needs a C compiler. If you move it, keep the folder out/ together.

Describe the part in a file, with a line of `x y` for each corner. The numbers are millimeters, and the corners may go round in either direction. A `#` begins a comment. Give `path` that file, or `-` for standard input, and the cutter's radius:

    $ printf '0 0\n0 20\n10 20\n10 8\n14 8\n14 20\n30 20\n30 0\n' > slotted.txt
    $ out/cutter path slotted.txt --radius 2 | head -6
    # radius 2 mm, tolerance 0.001 mm
    # 0.8284 mm is left in the inside corner at line 4 (10, 8)
    # 0.8284 mm is left in the inside corner at line 5 (14, 8)
    line -2 0 -2 20
    arc -2 20 0 22 0 20
    line 0 22 10 22

Each move gives where the cutter's center begins and ends. An arc runs clockwise, and its last two numbers are its center. The comments say how much metal the cutter has to leave in each inside corner.

The command exits with 1 if `path` refuses a part, with 2 for bad input, and with 3 if output was lost.

## Holes
A line with just the word `hole` begins a hole, and the corners up to the next such line are its outline. If there are no corners before the first one, the holes are in an endless sheet.

The cutter makes one *lap* for each outline. The holes come first, in the file's order, and the outside comes last. A `lift` raises the cutter where one lap ended, and lowers it where the next begins.

    $ printf '0 0\n0 40\n60 40\n60 0\nhole\n10 10\n30 10\n30 30\n10 30\n' > window.txt
    $ out/cutter path window.txt --radius 3 | grep -v 'is left' | head -9
    # radius 3 mm, tolerance 0.001 mm
    # hole at line 5
    line 13 13 27 13
    line 27 13 27 27
    line 27 27 13 27
    line 13 27 13 13
    lift 13 13 -3 0
    # outside
    line -3 0 -3 40

## What's too narrow
A place that the cutter can't reach is one of three kinds, in a hole as on the outside.
- A *slot* has walls that are within 30° of parallel. That includes a V of 30° or sharper, and a chamber behind a narrow neck. It's refused if it leaves more than the tolerance. If its upright walls are too close, that holds even when it's so shallow that the cutter touches its floor.
- A *notch* holds the cutter out on two *lips*, which are corners or curves that bend away from it by 15° or more. It's refused if it leaves more than 0.02 mm. A slighter one, such as two decimals make in a curve, is a *scratch*, and counts as an inside corner.
- Any other place is an *inside corner*. It isn't refused, however much it leaves, and a comment says how much that is.

Two shapes look like slots that are too narrow, and yet are cut.
- A *foot* is a chamfer or rounding at the bottom of a wall. One that's no taller than the cutter's radius belongs to the floor, so the slot is cut if the walls above it are at least the cutter's width apart. A taller foot gets no such allowance, so a steep one that holds the cutter off the floor has the slot refused.
- A *round cutout* may have lips that are closer than the cutter's width. It isn't a slot if the cutter fits its circle, as that's drawn with equal sides, and its center isn't in the metal.

If any feature is too narrow, or any hole is too small for the cutter, no path is printed. Each one is named by its lines in the file:

    $ out/cutter path slotted.txt --radius 2.5
    cutter: the slot between lines 3 and 6 is too narrow: the cutter stops between (10, 20) and (14, 20), which are 4 mm apart, and 11.1473 mm short of line 4 (10, 8)

NOTES.md says how each of these is measured, and where rounding can decide.

## Leads
The cutter leaves a mark where it goes down. To put that in the waste, give `path` a `--lead` of up to 100 mm. The default is 0, which is no lead. Each lap then begins with a line from its *entry* to its usual start, and ends with a line back. Lifts run from one entry to the next.

    $ out/cutter path window.txt --radius 3 --lead 2 | grep -v 'is left' | head -12
    # radius 3 mm, tolerance 0.001 mm
    # hole at line 5
    line 14.4142 14.4142 13 13
    line 13 13 27 13
    line 27 13 27 27
    line 27 27 13 27
    line 13 27 13 13
    line 13 13 14.4142 14.4142
    lift 14.4142 14.4142 -5 0
    # outside
    line -5 0 -3 0
    line -3 0 -3 40

A lead never cuts into the part, but its entry may be *close*, which means that the cutter goes down less than 0.1 mm from the part. With a lead above 0, any lap whose entry is close has `# the cutter goes down close to the wall` just before its first move.

The outside's entry is the lead's length to the left of its start. A hole's entry is the first of these two places that isn't close, or the first if both are.
1. The first place is the lead's length toward the hole's middle, but never past it. The middle is halfway between the hole's leftmost and rightmost corners, and between its lowest and highest. If a wall is in the way, as it can be in an L-shaped hole, the place is halfway to where the cutter would meet it. If the cutter would be against a wall even there, the place is the lap's start.
2. The second place is on the line that halves the lap's corner at its start. It's the lead's length along that line, or halfway to where the cutter would meet the part if that's nearer.

A lap whose entry is its start gets no extra moves.

## Comparing with the old routine
`compare` measures both paths, and lists the corners where the old one goes wrong.

    $ out/cutter compare slotted.txt --radius 2.5
    # radius 2.5 mm, tolerance 0.001 mm
    path  closest  farthest   length
    old     1.500     3.536  146.000
    new   refused
    old: at line 4 (10, 8) it cuts 1 mm into the part, at the edge between lines 5 and 6
    old: at line 5 (14, 8) it cuts 1 mm into the part, at the edge between lines 3 and 4
    new: the slot between lines 3 and 6 is too narrow: the cutter stops between (10, 20) and (14, 20), which are 4 mm apart, and 11.1473 mm short of line 4 (10, 8)

`closest` is the closest approach of the cutter's center to the part, and `farthest` is how far from the part a move ends, at most. Each row covers every lap, and leaves out the lifts.

`survey` compares the two on made-up outlines. It counts the corners where the old path shoots outward as `spikes`, and those where it cuts into the part as `gouges`.

    $ out/cutter survey --radius 3 --seeds 1
    # radius 3 mm, tolerance 0.001 mm
    shape    seed  old closest  old farthest  spikes  gouges  new closest  new farthest
    wedge       1        3.000        13.975       1       0        3.000         3.000
    star        1        3.000        17.583       4       0        3.000         3.000
    bracket     1        2.765         4.243       0       2        3.000         3.000
    claw        1        0.000         4.243       1       1        3.000         3.000
    clover      1        2.857         3.013       0       8        3.000         3.000
    comb        1        0.000         4.243       0       4      refused
    keyhole     1        3.000         4.243       0       0        3.000         3.000
    Of 7 outlines, the old path shot outward on 3 and cut into 4.
    The new path was accepted for 6 and refused for 1.

`outline` prints one of those outlines, so that you can look into it:

    $ out/cutter outline claw 1 | out/cutter compare - --radius 3
    # radius 3 mm, tolerance 0.001 mm
    path  closest  farthest   length
    old     0.000     4.243  586.923
    new     3.000     3.000  508.925
    old: at line 5 (29.4898, -70.1265) it shoots 40.381 mm from the corner
    old: at line 5 (29.4898, -70.1265) it cuts a whole radius or more into the part, at the edge between lines 8 and 9

## Limits
- Corners have to be within 10,000 mm of each axis, and the radius has to be from 0.01 to 1,000 mm.
- A path has no depth or feed.
- A finely drawn round hole that's written to two decimals may be refused, so write it to three or more. The rounding makes low steps in its wall, and two of those can face each other as a slot's walls do. With a radius of 3 mm, that happens to a hole of 6.4 mm with 720 corners, and to one of 10 mm with 3,000.
- A lap that starts just beside a corner may get a close entry, with its comment, even in a roomy window. That can happen on a wall that's upright but for rounding, and is drawn with many points.

## What's proved
- Each move of a lap begins at exactly the coordinates where the last one ended, and the last ends where the first began. The lift between two laps goes from exactly where one ends to where the next begins.
- An accepted path has a lap for the outside, if there is one, and for each hole. That a hole's lap goes all the way round is only tested.
- If a part is accepted with a lead and without one, each lap has the same moves in both, apart from at most one more straight move at each end.
- With a lead, a lap is marked for the comment that the cutter goes down close, unless the cutter there is at least 0.0997 mm from every edge.
- No path is accepted unless it passes the checks below. They take in every edge of the outside and of every hole, including the one that closes each.

The proofs begin once the radius and the file have been read, and end before the moves are printed. Reading and printing are only tested.

## What's checked on every call
If a path failed one of these checks, the program would stop and print no path. It's proved that a path which passes has these properties.
- Every point of every straight move is at least the radius, less 0.0007 mm, from every point of every edge, of the outside or of any hole. That includes the moves from and to an entry. Lifts aren't checked, since the cutter is raised.
- Every point of every arc is at least the radius, less 0.0009 mm, from every point of every edge. Rounding can leave an arc's two ends at slightly different distances from its center. The rule holds whichever distance the machine uses, or any between.
- The outside's lap begins to the left of all the outside's corners. Since it's unbroken and never touches an edge, it's outside the part all the way. That last step is plain geometry, and isn't part of the proof.

These distances are to the corners as they were read, rounded to 0.0001 mm. That moves a corner by about 0.00007 mm at most, so the total is still within the tolerance of 0.001 mm.

Two more checks count turns. The outside's lap has to go once clockwise around a corner of the part. A hole's edges have to go once around the start of its lap, which is then inside that hole all the way. The counting itself is only tested.

## What's only tested
- Tests show that paths pass those checks, and apart from a lead are never further than one radius from the part. A plain model judges this on random outlines.
- Tests show that a hole's lap goes all the way round, counterclockwise from its leftmost end, and passes every edge that the cutter could reach. They show that a hole is only called too small if the cutter fits nowhere in it.
- The proofs would allow every part to be refused. Tests show that narrow features are refused and named, with the right lines and width. They show that slots which fit are cut, whatever low feet they have, and so are round cutouts and scratches. They also ask for the same verdict when a part is turned, mirrored, or drawn with more points along its edges, and when a slot is in a hole's wall.
- The proofs would allow every lead to be left out, and every lap to have the comment that its entry is close. Tests show that each entry is where this page says, so a lead is only shortened or turned aside if the part is in its way or its entry would be close. They also show that a lead never changes whether a part is refused.
- The comments that say how much is left in each inside corner are only tested.
- Reading the radius, the lead and the file is only tested. That includes finding its lines and its holes, dropping points that are repeated or in the middle of a straight edge, and refusing edges that touch and holes that aren't in the metal.
- Printing the path is only tested, and so is that `path` prints nothing else. A script checks the joins, the lifts, the leads, the clearance and which side each lap is on again from the printed text.
- The C routine, the measurements, and the lists of spikes and gouges are only tested.
- A script runs the largest inputs, and checks that `compare` keeps up with `path` on a round grille.
