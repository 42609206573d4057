# Reviews

## 2027-01-09: after leads were added (8f2d96c)
One bug, which is in the speed of `compare`. I found no path that cuts into the part or has a break, no panic, and no lead that changes a verdict. Below, the radius is 3, and commas separate a file's lines.

### Bug: `compare` takes minutes on a round grille that `path` does in 2 seconds
The input is 100 concentric slots, each 7 mm wide, in a grille 2 m across. It has 60,200 corners, and the tests run 200,000.

    from math import cos, sin, radians
    for i in range(100):
        print("hole")
        for r, ks in (20 + 10*i, range(301)), (27 + 10*i, range(300, -1, -1)):
            for k in ks:
                a = radians(10 + 340*k/300)
                print(f"{r*cos(a):.4f} {r*sin(a):.4f}")

`compare FILE --radius 3` should take seconds, since it only measures two paths, and `path` finds one and checks every move's clearance in 1.8 s. It took **126 s** on an idle machine, built by `stet build`. With the machine busy, 50 slots took 26 s against 0.5 s, and I stopped 200 slots after 8 minutes, against 8 s. A plate with 1,600 round holes of 360 corners took 76 s against 5 s.

### For the owner to decide
README.md or NOTES.md allows each of these, but they could hurt.

1. **A plain triangular window can get no lead, and nothing says so.** With `--lead 2`, `hole, 0 0, 40 0, 40 30` prints just what it does without one, so the cutter goes down against two finished walls. A right triangle's middle is on its long side, so the way there from a sharp corner runs into that wall. The open question in NOTES.md only names L-shaped and C-shaped holes.
2. **Rounding can decide whether there's a lead.** `hole, 0 0, 50 0, 0 30` starts at (3, 3) and gets its lead. `hole, 0 0, 40 0, 0 30` gets none, because its corner at (3, 24) is printed as (2.9999, 24.0001), which makes that the start.
3. **A gentle foot gets more benefit of the doubt than the ticket's 0.01 mm.** `0 0, 0 20, 20 20, 20 13.05, 20.0106 10, 25.9894 10, 26 13.05, 26 20, 60 20, 60 0` has feet 0.05 mm too tall, and is refused. With each edge drawn as five, it's cut, and 1.2563 mm is reported as left. README.md allows 0.1 mm.
4. **A slot that the outside refuses is cut in a hole,** as the second open question in NOTES.md says. Take S as `20 20, 20 10, 25.83 10, 25.83 10.75, 25.62 10.96, 26.1 10.96, 26.07 20`. Then `0 0, 0 20, S, 60 20, 60 0` is refused with "its walls are 5.62 mm apart", and `hole, 0 40, 0 20, S, 60 20, 60 40` is cut. Of 45,000 random slots that I drew, two differed, both with an overhanging wall.

### What I tried
- 12,000 random polygons as parts and as holes: with and without a lead, turned, mirrored and with more points. A model of my own checked each lap's distance from the part, and looked for edges that it passed over.
- 60,000 draws of square-cornered pockets, some with chamfers and roundings, against their known widths. The differences that I looked into were all settled rules: notches, low feet, and grooves in a tight slot's floor.
- 15,000 slots in the open, in a hole and below a ceiling, and the 45,000 above, with ledges and overhangs.
- 60,000 outlines, mostly holes that the cutter only just fits, with radii from 0.01 to 1,000 mm: round, square, curved, crossed and with necks.
- The old path's row in `compare`, against a model, on 2,464 plates with a hole. Surveys with the least and the greatest radius.
- Leads at and beyond their limits. A byte order mark, UTF-16, an empty or cut file, an outline listed twice, a link, a folder, a full disk, and `path` piped into itself.
- Large files: perforated plates, a spiral, long slanted slots, rough edges, and circles of up to 50,000 corners.
