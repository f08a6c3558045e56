# Reviews

## 2027-01-07, at abe89a8

I found one minor bug. I saw no answer that breaks SPEC.md, and no lost data.

### Bug: `restore` exits with 101, not 3, when a very large piece of output can't be written

    { yes '# element bar 1 2 x' | head -n 3500000; printf 'point 1 0 0 0\nend\n'; } > m.txt
    renumber apply m.txt out
    renumber restore out > /dev/full

- **The right answer** is exit 3 and "the output is incomplete", since README.md gives 3 for output that can't be written. The same mesh with 60 MB of comments, in place of 70 MB, gets that.
- **The program** exits with 101, and says "The program couldn't write its standard output and lost 64 MB of it, so it was stopped."

It doesn't take comments. A set of ten million points on one line does the same, if the room runs out early in that line:

    { seq -f 'point %.0f 0 0 0' 10000000; echo set all $(seq 10000000); echo end; } > m2.txt
    renumber apply m2.txt out2
    (trap '' XFSZ; ulimit -f 205000; renumber restore out2 > back.txt)   # in bash

### For the owner to decide

These are gaps that README.md or NOTES.md names. Each gives a wrong answer with exit 0 and no warning. The worst is first, and the tables are for the folder of examples/bracket.txt.

1. **A table from another run, or one that was already restored, gets wrong numbers.** Restoring examples/moved.txt twice puts the results of points 1, 7 and 12 under 8, 10 and 5. Should the output be marked, or the table carry the check?
2. **Any line that begins with a number is taken for a point's row.** The heading `12 points` becomes `5 points`. In a block of element stresses, `3 250` becomes `11 250`, though elements aren't renumbered. Should there be a way to say which lines are rows?
3. **A row that doesn't begin with a digit keeps its new number,** among rows that have their old ones. I saw that with `"2",0.7` and `+3 0.1`, after a form feed, and after a byte order mark in the middle, as when two tables are joined. Should such a table be refused?
4. **A table that was cut short is printed as if it were whole.** `9 -1.50E+03`, cut after `-1.5`, is printed as `7 -1.5`. Should a last row with no line ending get a warning?
5. **A write that keeps a file's size and time isn't noticed.** I changed a mesh's first coordinate and its last kind during `apply`, and set its time back. The saved mesh had the second change without the first. That's unlikely to happen by accident.

The owner has already accepted two more, which are as README.md says: a mesh.txt with no check takes another run's mapping, and huge elements that cut across each other are slow.

### What I tried

- **2,000 generated meshes** of up to 70,000 points, against a separate model in Python: the report, the mapping, the saved mesh, `restore` and `--results`. They had numbers up to 2^63 - 1, many spellings of values, large elements, up to 300 starts, mixed line endings and comments like a check, and ran on one, two and four cores. All agreed. 8,000 damaged copies caused no panic, and got the same verdict from a file and from a pipe.
- **Large input:** a tube of 4 million points with 21 starts, a star, a chain, overlapping rings, a set of ten million points and 500,000 pieces. Each took under 6 s, or 15 s with 200 starts on 50,000 of those pieces. A 5 GB table took 30 s and 10 GB.
- **Files:** odd paths, links, pipes that stall for two minutes, a full disk, a kill while saving, four runs into one folder, input that's cut short, replaced or added to during a run, and the program's own output as its input.

## 2027-01-07, at 282dca5

This second review looked where the first didn't. I found two bugs, both in how a kind or a set's name is read. The code hasn't changed since the first review, so its bug and its questions are still open.

### Bug 1: a no-break space after a kind or a name gives a wrong mesh, with no warning

Text that's pasted from a web page or a report can have a no-break space, which looks like any other. Here there's one after the second `bar`, so an editor shows `element bar 3 2`:

    printf 'point 1 0 0 0\npoint 2 20 0 0\npoint 3 10 0 0\nelement bar 1 3\nelement bar\302\2403 2\nend\n' > m.txt
    renumber apply m.txt out

- **The right answer** is to refuse line 5, as the program does if that space is between two numbers, or else to save a bar between the points at 10 and 20. SPEC.md says that every element still joins the same physical points. README.md doesn't say what separates a mesh's words, but the owner ruled out the like case of a line hidden by a carriage return.
- **The program** exits with 0, and saves a line that shows as `element bar 3 3`. Its first point keeps its old number, and its second gets its new one, so the bar now joins the point at 20 to itself.

A set does the same, and so does a comma in that place. In examples/plate.txt, change `set root 7 1 10` to `set root,7 1 10`, and remove `support root xyz`. It's saved as `set root,7 2 3`, with the old 7 beside two new numbers.

### Bug 2: a name or a kind can't begin with a letter such as ø or é

    printf 'point 1 0 0 0\nset øvre 1\nend\n' > m.txt
    renumber measure m.txt

- **The right answer** is to accept it, since README.md allows "any word that begins with a letter", and `set nedre_ø 1` is accepted. If only A to Z are meant, README.md and the message have to say so.
- **The program** exits with 1, and says "line 2: expected `set NAME POINT...`, where NAME begins with a letter", which this one does. `element étrier 1 2` is refused likewise, and `support øvre x` is reported as a bad point's number.

### For the owner to decide

**`--results` given twice uses only the last table.** `restore out --results case1.txt --results case2.txt` prints case2.txt and exits with 0, even if case1.txt doesn't exist. `--start` may be repeated, so a user could expect both. Should it be refused?

### What I tried

All of this gave the right answer or a clear refusal, apart from the above.

- **Odd text:** 30 lines with accents, Latin-1, control characters, Unicode spaces and Fortran's exponents, and tables in UTF-16. Coordinates from 5e-324 to 1.8e308 didn't change the mapping.
- **Edges:** 42 meshes with counts at, and one either side of, the sizes at which the code splits its work. Each byte of a mesh's last eleven lines was put on a boundary between chunks, with and without faults, which were read from a file and from a pipe.
- **Known answers:** scrambled chains, bands, ladders, grids of bars or triangles and a tube came within 1 of a numbering by hand. A plate of 30 by 200 points in quadrilaterals got 55 or 56, where 31 is possible. README.md warns of that.
- **Other shapes,** 13 meshes of up to 2 million points, among them 125-point bricks, splines, contact patches, rigid sections, trees, random links and a million different kinds. Each took under 4 s, and was restored with the same lines. An 8 GB mesh took 20 s, and came back byte for byte.
- **Surroundings:** tight limits on memory, open files and the stack, 16 runs at once, three cores, five signals at twelve moments each, and output that's closed, non-blocking, a socket or a terminal. No run left half a result. Running out of memory gives exit 102, which README.md doesn't list.
- **Use:** options in each place and form, a table from a pipe, results restored through two renumberings, and my own files or a link at the hidden folder's name, which were left alone.
