# Notes

## Rules that must always hold
1. Every element, set and support names the same physical points as before, in the same order, after `apply` and after `restore`. None of their lines is merged, sorted or dropped.
2. Every point keeps its coordinates and its load. None is lost or doubled, even if nothing connects to it.
3. The mapping reverses exactly, so `apply` and then `restore` give me back my mesh, with all of my comments and no others.
4. My numbering is kept, unless the new one has a smaller bandwidth. `--start` never gives me a larger one than I'd get without it.
5. The bandwidth that I'm told is the largest gap between the numbers of two points that share an element. Sets and supports make no points neighbors, so by themselves they change no count, bandwidth or mapping.
6. Coordinates and loads are rearranged without a second copy in memory.
7. No file of mine is changed or overwritten, and I never get half a result, or a mesh beside another run's mapping.
8. If my input changes during a run, I get the answer for one version of it, or I'm told that it changed.
9. `restore` never puts another run's numbers on a mesh that has its check, short of a remote chance.
10. `restore --results` prints each row of my table once, under the old number of its own point, and nothing else in the table changes. A table is refused if any line of it only looks like a row, such as `"2",0.7`, and one that's refused isn't printed at all.
11. A mesh is refused if a kind or a set's name has a comma, a semicolon, a control character or any sort of space in it, wherever its line stands.

## Other rules
- Closing the gaps between numbers counts as a smaller bandwidth, where it makes one.
- In a new numbering each piece has a run of numbers, and the pieces are in order of their lowest old numbers. A point with no connections is a piece of its own.
- The result is the same on any number of cores.
- The order that a piece came in, with the gaps between its numbers closed, counts toward its best without `--start`. So a start has to beat that too.
- A piece that takes a start's candidate is counted even if another piece sets the mesh's bandwidth. A point with no connections never takes one.
- A start that's named twice is refused before the mesh is read. Of several that aren't sets, the first one named is reported.
- A mesh with no neighbors has a bandwidth of 0. A mesh may be empty, and an element may list a point twice.
- A mesh is written with its comments first, then its points by number, its elements in their original order, and its loads by point.
- A support's WHERE is a set's name if it begins with a letter, and otherwise a point's number.
- The first character that a kind or a name can't contain is reported ahead of a fault in the line's other words. A word that begins with a digit, or isn't UTF-8, is refused without naming a character.
- A file's first lone carriage return is reported ahead of any other fault on its line, and of a missing `end` or a table with no rows. A number that's repeated on earlier lines counts as an earlier fault.
- Blanks before and after a comment aren't part of it. So a check that has been indented still counts.
- The check's digits are the sum, modulo 2^64, of mix(mix(OLD) + NEW) for each pair, where mix is SplitMix64's scrambler. Saved folders depend on that.
- `restore` compares the check last, so any other reason to refuse the folder is the one that's reported.
- `--results` makes all of `restore`'s checks of the folder before it opens the table, so a fault in the folder is the one that's reported. The run is also refused if mapping.txt changes while the table is being read.
- `apply` prints its report after it has saved the folder, so the folder stays if the report can't be printed.
