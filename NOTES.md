# Notes

README.md says what a lap, a slot, a notch, a foot and an entry are, and gives the main rule for each.

## Rules that must always hold
1. No lap of an accepted path comes closer to any of the part than the cutter's radius, less the tolerance. That includes the moves from and to its entry.
2. Each move, lifts included, begins at exactly the coordinates where the last one ended, and each lap ends where it began.
3. An accepted path goes once around the outside of the whole part, unless that's an endless sheet, one radius from it apart from its lead, with no spikes.
4. Every hole is cut all the way round, by a lap that stays inside it, or the part is refused. No edge that the cutter could reach is passed over.
5. A feature that's too narrow for the cutter is refused, in a hole as on the outside, and no path is printed for that part. The refusal says where the feature is, and never says that a slot's walls are as far apart as the cutter is wide.
6. A slot that the cutter fits is cut, and not refused. That takes in one with low feet, however they're drawn, and a round cutout. Rounding may decide if a foot is within 0.01 mm of one radius tall, or if the cutter only just fits a cutout.
7. A part gets the same verdict when it's turned, mirrored or drawn with more points along its edges, unless it's within rounding of a limit.
8. A lead changes nothing but the moves from and to each entry: no other move of a lap, and not whether the part is refused.
9. With a lead, the cutter never goes down close to a wall unless the output says so.
10. Every corner that can be seen in the file is part of its outline, whether its lines end with LF, CR or both.
11. A comparison names each corner where the old routine shot outward or cut into the part, and measures both paths in the same way.

## Other rules

### Reading a file
- Only LF and CR end a line. A form feed, U+0085 or U+2028 doesn't, so in a comment it hides what follows.
- Corners and moves are rounded to 0.0001 mm. The radius is used as it's given, but clearance is checked against the next 0.0001 mm up.
- An outline is one closed polygon. One that crosses or touches itself or another is bad input, but metal between outlines has no least thickness. Repeated points, and points in the middle of a straight edge, are dropped before either routine sees it.
- Of the faults that holes can have, too few corners is reported first, then edges that touch, then a hole that's not inside the part, and then one that's inside another. Within each kind, the earliest outline in the file is named. Its own edges are checked against each other before any are checked against another outline's.

### Laps
- The outside's lap runs clockwise, from one radius to the left of the lowest of the leftmost corners.
- A hole's lap runs counterclockwise, from the leftmost of its moves' printed ends, and the lowest of those. Its comments are sorted by line, and its refusals by the line that the cutter stops short of.
- A slot or a hole of exactly the cutter's width is cut there and back, and so may be one that's up to 0.0003 mm narrower. If the cutter fits a hole but can't move, the lap is one line that ends where it begins.
- An arc that's shorter than 0.002 mm is printed as a line.

### Entries
- An entry is rounded to 0.0001 mm, before it's asked whether that's the lap's start.
- On either way to an entry, the cutter meets the part at the radius less 0.0007 mm. It's against a wall if it's within the tolerance of one. An entry is close below 0.0997 mm, so that a lead of 0.1 mm is enough on the outside.
- The corner that the second way halves is between the lap's printed moves, leaving out any that stay within the tolerance of its start.

### Slots
- A *shallow* slot, whose floor the cutter touches, is refused if it's narrower than the cutter, whatever that floor's shape. It's measured from the top of its lower wall, below any chamfer or rounding of the lip, to the other wall, or between its lips if they're closer. A chamfer or rounding at the foot of the other wall is looked behind, to a depth of one radius.
- A tapered or flared slot is cut if the cutter touches both its walls and its floor. Resting on a low foot isn't touching a taper's floor.
- A shallow groove in a tight slot's floor is cut if the cutter goes straight from the outer walls to the groove's floor.
- In a hole, a *neck* that the cutter can't pass is a slot, even if the cutter fits on both sides, and may be described from either. What's behind it isn't judged.
- Two walls that are only close the other way round a small hole, as a tab's sides are, aren't a slot.
- A low step, even beside a slope, and a chamfer or fillet that's too small to reach, count as inside corners. So does a slot's *round end*, if the cutter gets to within a quarter of its radius of it.

### Feet and ceilings
- A curve at a wall's top or foot is a *rounding* if its radius is less than twice the cutter's, and the wall's own shape if it's more than four times. Between those, it depends on how the curve is divided into edges.
- What joins a wall to the floor is only a foot if it's everywhere less steep than the wall and has no lip. So a ledge isn't one, nor is a bulge of 15° or more. Its height is taken along the slot, from the floor, which is the longest side within 15° of level, or else the nearest to level. It goes on up for as long as the outline gets steeper, until a side that bends less in four radii than the corner below it does.
- A low foot doesn't excuse a narrower slot in the floor that it holds the cutter off, or a notch there that's more than 0.02 mm deep.
- A tapered slot with a low foot is cut if its walls are the cutter's width apart at the top of that foot, or if the cutter would reach the floor without it. A taller foot that the cutter never touches doesn't count against a slot.
- A side that closes in above a wall, and goes on to overhang by more than 30°, is a *ceiling*, on the outside as in a hole. It doesn't make the wall below it a foot, or a rounding if they meet at more than 30°.

### Round cutouts and scratches
- Any recess counts as a round cutout if its walls flare, its corners each bend toward the cutter by less than 60°, and the cutter could touch its every side if the walls went on up. Its sides needn't be equal, and one of the two walls may just stand beside it. It can still be a notch.
- A scratch's side is only the wall of a wider slot if it's within 30° of square to the cutter's way, and its other lip is lower by more than the tolerance.
- A scratch that lies in a corner which the cutter can't reach is judged with that corner, by all that's left there.

### What a refusal says
- A slot or notch is named by two lines. Reading down from the first to the second, and on from its outline's last corner to its first, passes through it, whichever way round the outline is drawn. An edge is named with its earlier line first.
- If a shallow slot is refused for its width, the message ends with that width, as in `; its walls are 5.5 mm apart`. A cutter that rests on a low foot and a lip counts as touching the floor. No other refusal has that ending.

### Where rounding can decide
- Features are judged by their straight sides. Points within 0.0002 mm of a straight line count as on it, and the limits of 30° and 15° each take in another 0.1°, toward refusing.
- Rounding can decide the verdict of a part that's very near a limit: within 0.0003 mm of one on width or depth, or with a cutter that comes within about 0.03 mm of resting on a lip, if the wall below that lip is drawn with many points. Sides shorter than about 0.2 mm can also be turned by more than the 0.1°, and points within 0.0006 mm of a corner count as that corner.
- A shallow slot's width is less sure where its walls have roundings: by 0.0007 mm between upright walls, and by a few thousandths of a millimeter between tapered ones. A wall that's looked at behind its foot may measure 0.0006 mm further off for each of its own heights that it's carried down.
- A foot may count as low if it's a little taller than the radius: by about 0.001 mm at a sharp corner, and by up to about 0.1 mm where it meets its wall so gently that rounding hides the place.

### Comparing
- The old path *shoots outward* where it turns more than two radii from an outside corner, or, for an inside corner, more than two radii from the whole part.
- It *cuts into the part* where a move comes closer than the radius, less the tolerance. Each such move is put down to one of its two corners, and a corner whose own turn is that close is always named.
- A comparison's distances are to the whole part, and are 0 in the metal. Spikes and then cuts are listed for all outlines together, by line.
- `compare` and `survey` exit with 0 whatever they find.
