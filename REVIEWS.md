# Reviews

## 2027-01-07, at abe89a8

I found one minor bug. I saw no answer that breaks SPEC.md, and no lost data.

### Bug: `restore` exits with 101, not 3, when a very large piece of output can't be written

    { yes '# element bar 1 2 x' | head -n 3500000; printf 'point 1 0 0 0\nend\n'; } > m.txt
    renumber apply m.txt out
    renumber restore out > /dev/full

- **The right answer** is exit 3 and "the output is incomplete", since README.md gives 3 for output that can't be written. The same mesh with 60 MB of comments, in place of 70 MB, gets that.
- **The program** exits with 101, and says "The program couldn't write its standard output and lost 64 MB of it, so it was stopped."

It doesn't take comments. A set of ten million points on one line does the same, if the room runs out early in that line:

    { seq -f 'point %.0f 0 0 0' 10000000; echo set all $(seq 10000000); echo end; } > m2.txt
    renumber apply m2.txt out2
    (trap '' XFSZ; ulimit -f 205000; renumber restore out2 > back.txt)   # in bash

### For the owner to decide

These are gaps that README.md or NOTES.md names. Each gives a wrong answer with exit 0 and no warning. The worst is first, and the tables are for the folder of examples/bracket.txt.

1. **A table from another run, or one that was already restored, gets wrong numbers.** Restoring examples/moved.txt twice puts the results of points 1, 7 and 12 under 8, 10 and 5. Should the output be marked, or the table carry the check?
2. **Any line that begins with a number is taken for a point's row.** The heading `12 points` becomes `5 points`. In a block of element stresses, `3 250` becomes `11 250`, though elements aren't renumbered. Should there be a way to say which lines are rows?
3. **A row that doesn't begin with a digit keeps its new number,** among rows that have their old ones. I saw that with `"2",0.7` and `+3 0.1`, after a form feed, and after a byte order mark in the middle, as when two tables are joined. Should such a table be refused?
4. **A table that was cut short is printed as if it were whole.** `9 -1.50E+03`, cut after `-1.5`, is printed as `7 -1.5`. Should a last row with no line ending get a warning?
5. **A write that keeps a file's size and time isn't noticed.** I changed a mesh's first coordinate and its last kind during `apply`, and set its time back. The saved mesh had the second change without the first. That's unlikely to happen by accident.

The owner has already accepted two more, which are as README.md says: a mesh.txt with no check takes another run's mapping, and huge elements that cut across each other are slow.

### What I tried

- **2,000 generated meshes** of up to 70,000 points, against a separate model in Python: the report, the mapping, the saved mesh, `restore` and `--results`. They had numbers up to 2^63 - 1, many spellings of values, large elements, up to 300 starts, mixed line endings and comments like a check, and ran on one, two and four cores. All agreed. 8,000 damaged copies caused no panic, and got the same verdict from a file and from a pipe.
- **Large input:** a tube of 4 million points with 21 starts, a star, a chain, overlapping rings, a set of ten million points and 500,000 pieces. Each took under 6 s, or 15 s with 200 starts on 50,000 of those pieces. A 5 GB table took 30 s and 10 GB.
- **Files:** odd paths, links, pipes that stall for two minutes, a full disk, a kill while saving, four runs into one folder, input that's cut short, replaced or added to during a run, and the program's own output as its input.
