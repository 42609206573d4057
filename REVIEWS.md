# Reviews

## 2027-01-09: after leads were added (8f2d96c)
One bug, which is in the speed of `compare`. I found no path that cuts into the part or has a break, no panic, and no lead that changes a verdict. Below, the radius is 3, and commas separate a file's lines.

### Bug: `compare` takes minutes on a round grille that `path` does in 2 seconds
The input is 100 concentric slots, each 7 mm wide, in a grille 2 m across. It has 60,200 corners, and the tests run 200,000.

    from math import cos, sin, radians
    for i in range(100):
        print("hole")
        for r, ks in (20 + 10*i, range(301)), (27 + 10*i, range(300, -1, -1)):
            for k in ks:
                a = radians(10 + 340*k/300)
                print(f"{r*cos(a):.4f} {r*sin(a):.4f}")

`compare FILE --radius 3` should take seconds, since it only measures two paths, and `path` finds one and checks every move's clearance in 1.8 s. It took **126 s** on an idle machine, built by `stet build`. With the machine busy, 50 slots took 26 s against 0.5 s, and I stopped 200 slots after 8 minutes, against 8 s. A plate with 1,600 round holes of 360 corners took 76 s against 5 s.

### For the owner to decide
README.md or NOTES.md allows each of these, but they could hurt.

1. **A plain triangular window can get no lead, and nothing says so.** With `--lead 2`, `hole, 0 0, 40 0, 40 30` prints just what it does without one, so the cutter goes down against two finished walls. A right triangle's middle is on its long side, so the way there from a sharp corner runs into that wall. The open question in NOTES.md only names L-shaped and C-shaped holes.
2. **Rounding can decide whether there's a lead.** `hole, 0 0, 50 0, 0 30` starts at (3, 3) and gets its lead. `hole, 0 0, 40 0, 0 30` gets none, because its corner at (3, 24) is printed as (2.9999, 24.0001), which makes that the start.
3. **A gentle foot gets more benefit of the doubt than the ticket's 0.01 mm.** `0 0, 0 20, 20 20, 20 13.05, 20.0106 10, 25.9894 10, 26 13.05, 26 20, 60 20, 60 0` has feet 0.05 mm too tall, and is refused. With each edge drawn as five, it's cut, and 1.2563 mm is reported as left. README.md allows 0.1 mm.
4. **A slot that the outside refuses is cut in a hole,** as the second open question in NOTES.md says. Take S as `20 20, 20 10, 25.83 10, 25.83 10.75, 25.62 10.96, 26.1 10.96, 26.07 20`. Then `0 0, 0 20, S, 60 20, 60 0` is refused with "its walls are 5.62 mm apart", and `hole, 0 40, 0 20, S, 60 20, 60 40` is cut. Of 45,000 random slots that I drew, two differed, both with an overhanging wall.

### What I tried
- 12,000 random polygons as parts and as holes: with and without a lead, turned, mirrored and with more points. A model of my own checked each lap's distance from the part, and looked for edges that it passed over.
- 60,000 draws of square-cornered pockets, some with chamfers and roundings, against their known widths. The differences that I looked into were all settled rules: notches, low feet, and grooves in a tight slot's floor.
- 15,000 slots in the open, in a hole and below a ceiling, and the 45,000 above, with ledges and overhangs.
- 60,000 outlines, mostly holes that the cutter only just fits, with radii from 0.01 to 1,000 mm: round, square, curved, crossed and with necks.
- The old path's row in `compare`, against a model, on 2,464 plates with a hole. Surveys with the least and the greatest radius.
- Leads at and beyond their limits. A byte order mark, UTF-16, an empty or cut file, an outline listed twice, a link, a folder, a full disk, and `path` piped into itself.
- Large files: perforated plates, a spiral, long slanted slots, rough edges, and circles of up to 50,000 corners.

## 2027-01-09: a second look, at curves and reports (c8b0162)
The code is the same as in the review above, so its bug and its gaps still stand. I found one more bug, a false refusal. I found no panic, and no narrow slot that was cut. Again the radius is 3, and commas separate a file's lines.

### Bug: a round cutout that's larger than the cutter is refused as a slot
The input is a plate with a bite out of its top edge. That's a circle of 6.35 mm, drawn with 16 sides, whose center is 1 mm above the edge.

    0 0, 0 20, 27.0239 20, 27.0667 19.785, 27.7549 18.7549, 28.785 18.0667, 30 17.825, 31.215 18.0667, 32.2451 18.7549, 32.9333 19.785, 32.9761 20, 60 20, 60 0

`path` should cut it, by rule 4, and report 0.0588 mm in its corners. The cutter fits: at the circle's center it's 0.11 mm clear of every edge, and nothing is above it. Even the old path stays 3.000 mm from the part. Instead `path` exits with 1, as it does if the bite is in a hole's wall:

    the slot between lines 3 and 11 is too narrow: the cutter stops between (27.0239, 20) and (32.9761, 20), which are 5.9522 mm apart, and 0.0588 mm short of line 9 (32.2451, 18.7549); its walls are 5.9522 mm apart

NOTES.md does refuse a shallow slot whose lips are closer than the cutter's width, but it cuts a flared one, and these lips don't hold the cutter out. The same bite is cut if it's 0.25 mm deeper, or 0.25 mm shallower with its lips only 5.82 mm apart, and each leaves the same 0.0588 mm. It's also cut if the circle has 24 or 32 sides.

Of 4,410 such bites, from circles of 6.02 to 6.5 mm that the cutter fits, 339 were refused. Finer ones fail too, such as a circle of 6.1 mm with 72 sides and its center 0.7 mm above the edge.

### For the owner to decide
NOTES.md allows both of these, but they could hurt.

1. **A plain circle is refused if it's written with many points and few decimals.** A 10 mm disc with 720 corners, rounded to 0.01 mm, is refused for 48 "notches" that are about 0.01 mm deep. The same circle as a hole is refused for 32. Both are cut with 360 corners, or with three decimals. README.md doesn't say how many decimals a file needs.
2. **A round hole of the cutter's own size is usually "too small".** With its corners on a 6 mm circle, it's refused with 36, 72, 180 or 360 of them, and cut with 720. The polygon really is smaller than the cutter, but with 360 corners that's by 0.0002 mm, and the message doesn't say by how much.

### What I tried
- About 9,000 holes that the cutter fits by construction, with radii from 0.1 to 25 mm and two to four decimals. Dogbones, T-bones, keyholes, round-ended slots, scallops and gears.
- 25,000 recesses with steps, chambers and rounded corners, looking for one that's narrow and yet cut. Each was also scaled, moved to the table's edge, and redrawn with points as little as 0.02 mm apart. Nine changed between cut and refused. Those that I looked into were within the rounding that NOTES.md allows.
- 7,500 outlines made of square tiles, with radii that tie exactly, at four angles.
- The comments on what's left, against the printed lap, on 23,000 parts and holes. About 850 gave more than the plain distance to the lap, but in the few that I looked at, that distance seemed to run through metal.
- Each spike and cut that `compare` lists, with its depth and its edge, and the new path's row, against a model, on 3,600 parts with holes. Surveys of 1,000 seeds at 11 radii.
- Odd ways to write a number or an option, closed input and output, and running the program through a link.
- A million corners, and 40,000 holes. `path` took 3 s at most, and `compare` 13 s.
