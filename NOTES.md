# Notes

## Rules that must always hold
1. No lap of an accepted path comes closer to any of the part than the cutter's radius, less the tolerance. That includes the moves from and to its entry.
2. Each move, lifts included, begins at exactly the coordinates where the last one ended, and each lap ends where it began.
3. A feature that's too narrow for the cutter is refused, and I'm told where it is. No path is printed for that part.
4. A slot that the cutter fits is cut, and not refused. One that's too narrow is refused in a hole as on the outside.
5. An accepted path goes once around the outside of the whole part, unless that's an endless sheet, one radius from it apart from its lead, with no spikes.
6. A comparison names each corner where the old routine shot outward or cut into the part, and measures both paths in the same way.
7. A part gets the same verdict when it's turned, mirrored or drawn with more points along its edges, unless it's within rounding of a limit.
8. Every corner that I can see in the file is part of its outline, whether its lines end with LF, CR or both.
9. A slot is never refused just for a foot that's no taller than the cutter's radius, however that foot is drawn. Within 0.01 mm of that height, rounding may decide.
10. A refused slot's walls are never said to be as far apart as the cutter is wide.
11. Every hole is cut all the way round, or the part is refused. No edge that the cutter could reach is passed over.
12. A hole's lap stays inside that hole.
13. Apart from the moves from and to its entry, each lap has exactly the moves that it has without a lead.
14. With a lead, the cutter never goes down close to a wall unless the output says so.
15. No lead changes whether a part is refused.
16. A round cutout is never a slot if the cutter fits its circle, as that's drawn with equal sides, and its center isn't in the metal. If it only just fits, rounding may decide.

## Other rules
- The tolerance is 0.001 mm, and each path says so.
- Only LF and CR end a line. A form feed, U+0085 or U+2028 doesn't, so in a comment it hides what follows.
- The old routine is src/old_offset.c, as it's written from SPEC.md's description.
- Corners and moves are rounded to 0.0001 mm. The radius is used as it's given, but clearance is checked against the next 0.0001 mm up. So that the check's arithmetic is exact, corners have to be within 10,000 mm of each axis, and the radius from 0.01 to 1,000 mm.
- An outline is one closed polygon, which is the part's outside or a hole. One that crosses or touches itself or another is bad input, but metal between outlines has no least thickness. Repeated points, and points in the middle of a straight edge, are dropped before either routine sees it.
- Of the faults that holes can have, too few corners is reported first, then edges that touch, then a hole that's not inside the part, and then one that's inside another.
- Within each of those kinds, the earliest outline in the file is named. Its own edges are checked against each other before any are checked against another outline's.
- The outside's lap runs clockwise, from one radius to the left of the lowest of the leftmost corners. A path has no depth or feed.
- A hole's lap runs counterclockwise, from the leftmost of its moves' printed ends, and the lowest of those. Its comments are sorted by line, and its refusals by the line that the cutter stops short of.
- With a lead, a lap begins and ends at its *entry*, and a line joins that to the start that it has without one. The outside's entry is to the left of that start. A hole's is toward the middle of the rectangle around its corners, and never past it. An entry is rounded to 0.0001 mm, and if it's then the start, the lap gets no extra moves.
- If a hole's lead would come closer to the part than the radius, less 0.0007 mm, its entry is halfway to where it first would. If the cutter would be within the tolerance of a wall even there, its entry is its start. Only then is it asked whether that entry is close, and the other way tried.
- That other way halves the corner between the lap's printed moves, leaving out any that stay within the tolerance of its start. On it too, the cutter meets the part at the radius less 0.0007 mm. An entry is close below 0.0997 mm, so that a lead of 0.1 mm is enough on the outside.
- A hole that's exactly as wide as the cutter is cut there and back. If the cutter fits but can't move, the lap is one line that ends where it begins. A hole may be up to 0.0003 mm too small and still be cut, as a slot may.
- A hole's slots, notches and inside corners are judged as on the outside. A neck that the cutter can't pass is a slot, even if the cutter fits on both sides, and may be described from either. What's behind it isn't judged. Two walls that are only close the other way round a small hole, as a tab's sides are, aren't a slot.
- A side that closes in above a wall, and goes on to overhang by more than 30°, is a ceiling, on the outside as in a hole. It doesn't make the wall below it a foot, or a rounding if they meet at more than 30°.
- An arc that's shorter than 0.002 mm is printed as a line.
- A slot of exactly the cutter's width is cut, and so may be one that's up to 0.0003 mm narrower.
- A *slot* is a place that the cutter can't reach, whose walls are within 30° of parallel. That includes a V of 30° or sharper, and a chamber behind a narrow neck.
- A slot that's narrower than the cutter is refused even if it's shallow enough for the cutter to touch its floor, whatever that floor's shape. It's measured from the top of its lower wall, below any chamfer or rounding of the lip, to the other wall, or between its lips if they're closer. A chamfer or rounding at the foot of the other wall is looked behind, to a depth of one radius. A tapered or flared slot is cut if the cutter touches both its walls and its floor.
- A *round cutout* isn't a slot, though its lips are closer than the cutter's width. That's any recess whose walls flare, whose corners each bend toward the cutter by less than 60°, and whose every side the cutter could touch if the walls went on up. Its sides needn't be equal, and one of the two walls may just stand beside it. It can still be a notch.
- If a shallow slot is refused for its width, the message ends with that width, as in `; its walls are 5.5 mm apart`. A cutter that rests on a low foot and a lip counts as touching the floor. No other refusal has that ending.
- A curve at a wall's top or foot is a *rounding* if its radius is less than twice the cutter's, and the wall's own shape if it's more than four times. Between those, it depends on how the curve is divided into edges.
- A *foot* is what joins a wall to the floor, if it's everywhere less steep than the wall and has no lip. So a ledge isn't one, nor is a bulge of 15° or more. Its height is taken along the slot, from the floor, which is the longest side within 15° of level, or else the nearest to level. It goes on up for as long as the outline gets steeper, until a side that bends less in four radii than the corner below it does.
- A low foot doesn't excuse a narrower slot in the floor that it holds the cutter off, or a notch there that's more than 0.02 mm deep. A tapered slot with a low foot is cut if its walls are the cutter's width apart at the top of that foot, or if the cutter would reach the floor without it. A taller foot that the cutter never touches doesn't count against a slot.
- Resting on a low foot isn't touching a taper's floor. A shallow groove in a tight slot's floor is cut if the cutter goes straight from the outer walls to the groove's floor.
- A *notch* is a place where the cutter is held out on both sides by lips, each of which bends away from it by 15° or more.
- A slot isn't refused if it leaves no more than the tolerance, nor a notch if it leaves no more than 0.02 mm. Such a notch is a *scratch*, and counts as an inside corner. Its side is only the wall of a wider slot if it's within 30° of square to the cutter's way, and its other lip is lower by more than the tolerance. One that lies in a corner which the cutter can't reach is judged with that corner, by all that's left there.
- A slot or notch is named by two lines. Reading down from the first to the second, and on from its outline's last corner to its first, passes through it, whichever way round the outline is drawn. An edge is named with its earlier line first.
- Features are judged by their straight sides. Points within 0.0002 mm of a straight line count as on it, and the limits of 30° and 15° each take in another 0.1°, toward refusing.
- Rounding can decide the verdict of a part that's very near a limit: within 0.0003 mm of one on width or depth, or with a cutter that comes within about 0.03 mm of resting on a lip, if the wall below that lip is drawn with many points. Sides shorter than about 0.2 mm can also be turned by more than the 0.1°, and points within 0.0006 mm of a corner count as that corner.
- A shallow slot's width is less sure where its walls have roundings: by 0.0007 mm between upright walls, and by a few thousandths of a millimeter between tapered ones. A wall that's looked at behind its foot may measure 0.0006 mm further off for each of its own heights that it's carried down.
- A foot may count as low if it's a little taller than the radius: by about 0.001 mm at a sharp corner, and by up to about 0.1 mm where it meets its wall so gently that rounding hides the place.
- Any other place that the cutter can't reach is an *inside corner*. What it keeps is reported, and has no limit. A low step, even beside a slope, and a chamfer or fillet that's too small to reach, count as inside corners. So does a slot's round end, if the cutter gets to within a quarter of its radius of it.
- The old path *shoots outward* where it turns more than two radii from an outside corner, or, for an inside corner, more than two radii from the whole part.
- It *cuts into the part* where a move comes closer than the radius, less the tolerance. Each such move is put down to one of its two corners, and a corner whose own turn is that close is always named.
- A comparison's rows cover all laps and leave out lifts. Its distances are to the whole part, and are 0 in the metal. Spikes and then cuts are listed for all outlines together, by line.
- `compare` and `survey` exit with 0 whatever they find.
