# Notes

## Open questions
- **Which file format do the engineers use?** SPEC.md names none, so the program has a small text format of its own, with points, elements and one force for each point. It has no supports, moments or load cases. A line of an unknown kind is refused and not passed through, since a point number in it would go stale.
- **Does "in place" mean the file too?** It's taken to mean memory. The input file is never changed.

## Rules that must always hold
1. Every element still joins the same physical points, in the same order.
2. Every point keeps its coordinates and its load. None is lost or doubled, even if nothing connects to it.
3. The mapping reverses exactly.
4. My numbering is kept, unless the new one has a smaller bandwidth.
5. The bandwidth that I'm told is the largest gap between the numbers of two points that share an element.
6. Coordinates and loads are rearranged without a second copy.
7. I never get half a result, or a mesh beside another run's mapping, and no file of mine is overwritten.
