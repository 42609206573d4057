# Notes

## Open questions
- **Where does an inside corner end, and a narrow feature begin?** A round cutter leaves material in both, and SPEC.md asks for one to be trimmed and the other refused. Here a place that the cutter can't reach is refused if its walls are within 30° of parallel, or if the cutter rides over it on two lips. Any other is an inside corner, and the output says how much is left there.
- **What is "the stated tolerance"?** SPEC.md states none. It's 0.001 mm, and each path says so.
- **Is the cutter ever inside the outline, as in a pocket?** SPEC.md speaks only of a part, so the cutter is always outside.
- **What did the builder's C routine look like?** None was given, so src/old_offset.c is written from SPEC.md's description of it.

## Rules that must always hold
1. An accepted path never comes closer to the outline than the cutter's radius, less the tolerance.
2. Each move begins at exactly the coordinates where the last one ended, and the last ends where the first began.
3. A feature that's too narrow for the cutter is refused, and I'm told where it is. No path is printed for that part.
4. A slot that the cutter fits is cut, and not refused.
5. An accepted path goes once around the whole part, one radius from it, with no spikes.
6. A comparison names each corner where the old routine shot outward or cut into the part, and measures both paths in the same way.
