# renumber

Renumbers a structural mesh by reverse Cuthill-McKee, so that connected points have numbers that are close together. You get the new mesh, the mapping, and the *bandwidth*: the largest gap between the numbers of two points that share an element.

    stet build -o tmp/renumber

    tmp/renumber measure examples/bracket.txt         # prints its bandwidth
    tmp/renumber apply examples/bracket.txt tmp/new   # saves mesh.txt and mapping.txt in tmp/new
    tmp/renumber restore tmp/new                      # prints the mesh with its original numbers

`apply` prints:

    points: 12
    elements: 5
    old bandwidth: 10
    new bandwidth: 3

Its folder mustn't exist yet, and appears whole or not at all. If no candidate has a smaller bandwidth, it says so, and saves the mesh with the numbers that it had.

The exit code is 1 for an invalid file or a mapping that isn't the mesh's, 2 for a wrong command line or a file that can't be read or changes while it's being read, 3 for output that can't be written, and 102 for running out of memory.

## Results under your old numbers

Your solver reads tmp/new/mesh.txt, and prints a table under the new numbers, such as examples/moved.txt:

    point  ux         uy
        2  0.00E+00   0.00E+00
        9  -4.10E-02  -1.50E+00
       11  NaN        NaN

`--results` prints that table under the old numbers, in place of the mesh:

    tmp/renumber restore tmp/new --results examples/moved.txt

    point  ux         uy
        1  0.00E+00   0.00E+00
        7  -4.10E-02  -1.50E+00
       12  NaN        NaN

A *row* is a line that begins with a digit, after any spaces or tabs. Its first word runs to the next space, tab or comma, and is a point's new number, perhaps with leading zeros. Only that word is replaced. All the rest is copied byte for byte, so columns aren't lined up again. A point may have several rows or none, and a table has no comments and no `end`: such lines are copied like any heading, and rows after them count.

A table is refused if it has a row whose first word isn't one of the new numbers, a line that only looks like a row, a lone carriage return, or no rows at all. That gives exit code 1 and names the first faulty line, and none of the table is printed. The folder is checked just as it is without `--results`. A run takes one table, and a second `--results` gives exit code 2.

A line *only looks like a row* if it isn't one, but has a digit with nothing before it but spaces, tabs, quotes (`"` or `'`), plus signs, form feeds, no-break spaces and byte order marks, as in `"2",0.7` or `+3 0.1`. The last two count only in UTF-8, and a byte order mark at the file's start is allowed before a row. **Any other line is copied,** such as `"point","u"`, `+---+` or `-1,2`, so a point's number in it stays the new one.

**Nothing ties a table to its folder.** One from another run, or one that already has its old numbers, gets wrong numbers with no warning if all of its own are among the new ones.

**Any line that begins with a digit is a row.** So a table of elements' stresses, or a heading such as `12 points`, is renumbered as if it named points.

**A table that was cut short isn't noticed,** even if the cut is in the middle of a number.

## Supports, and sweeping from a flange

examples/plate.txt is clamped along one edge, and held sideways at a corner:

    set root 7 1 10
    set tip 11 6 4
    support root xyz
    support 4 y

A sweep from one point is poor on a tube or a plate, and gives this one a bandwidth of 5. `--start` also tries sweeping from a whole set, and may be repeated:

    tmp/renumber apply examples/plate.txt tmp/plate --start root --start tip

    points: 12
    elements: 6
    old bandwidth: 11
    new bandwidth: 4
    pieces swept from root: 1
    pieces swept from tip: 0

The two ends tie here, so the one that's named first is used. tmp/plate/mesh.txt holds the same points under their new numbers:

    set root 12 11 10
    set tip 3 2 1
    support root xyz
    support 1 y

A start never gives a larger bandwidth than you'd get without it. The counts are all 0 if your numbering is kept. A start that's named twice, or isn't a set of the mesh, gives exit code 2, and nothing is saved.

## The files

    # A comment takes a whole line.
    point 10 0 0 0
    point 20 1.5 0 2e3
    element bar 10 20
    load 20 0 0 -9.81
    end

- `point NUMBER X Y Z`. Numbers are positive, may have gaps and may be in any order. All the points come first.
- `element KIND POINT...` joins any number of points, and each is a neighbor of all the others. KIND is any word that begins with a letter of any script (Unicode's category L, in UTF-8), such as `tet10` or `étrier`, and is passed through.
- `load POINT FX FY FZ`, at most once for each point.
- `set NAME POINT...` lists one or more points. NAME is spelled like a KIND, and is compared byte for byte, so case matters. Lines with the same name make one set. A point may be in many sets, or in one twice.
- `support WHERE AXES` holds a point still, given its number, or a set, given its name. The set may come later in the file, but it has to be there. AXES is `x`, `y`, `z`, `xy`, `xz`, `yz` or `xyz`. Supports may overlap or repeat.
- `end` shows that the file wasn't cut short.

Spaces and tabs separate words. A kind or a set's name, in a support too, can't contain a comma, a semicolon, a control character or any other sort of space, such as a no-break space (Unicode's categories Cc and Z). Every command refuses such a line, and says which character it found. **Any other character is part of the word,** as in `bar3`, `bar-3` or `flange_45°`, so a number that's joined on that way isn't a point, and isn't renumbered. That includes a character with no width, such as U+200B, and another script's comma, such as U+FF0C.

Sets and supports make no points neighbors. They're written after the loads, the set lines and then the supports, each in their original order, and no line is merged, sorted or dropped. Those that you add to mesh.txt are restored too.

A line of any other kind is refused. Comments move to the top, unedited, so **a point's number in a comment goes stale**: after `apply`, `# fixed at point 12` may name the wrong point.

mapping.txt has a line `OLD NEW` for each point, and then `end`.

In both files a line ends with `\n` or `\r\n`. Any other carriage return makes the file invalid, even in a comment, since an editor may show what follows it as a line of its own.

`apply` begins mesh.txt with the *check*, a comment such as `# mapping check: 07f42f88c0b255db`. Its 16 digits depend on the mapping's pairs and nothing else, so you can edit the mesh, or sort mapping.txt. `restore` takes the first comment of that form as the check, wherever it stands. It refuses a mapping that doesn't fit, as one from another run, and leaves that one line out of what it prints. To `measure` and `apply` it's an ordinary comment, so a mesh that's renumbered twice can be restored twice.

**A mesh.txt with no check has no such protection,** as in a folder from an earlier version. `restore` then takes any mapping whose new numbers are the mesh's, and another run's gives wrong numbers with no warning.

## How it works

Each connected piece is numbered on its own. The search sweeps outward in layers from a point with the fewest neighbors, and starts again from the last layer until it has found two opposite edges. Then it tries up to four more starts near each edge, and reverses the best sweep. If none beats the order that the piece came in, that order stays. The result is usually good, but it needn't be the smallest bandwidth there is.

Each start then gives one more candidate to each piece that has points of its set. Those points go first, in the order of a sweep that keeps inside the set, and begins again while any are left. The sweep goes outward from all of them, and is reversed. Throughout, points with fewer neighbors in the whole mesh go first, and then those with lower old numbers. A piece takes its narrowest candidate, if that's narrower than its best without `--start`.

The points and loads are moved in place, with no second copy. The buffers for that hold about one in 30 of them, and up to 32,768 for each core. Reading, writing and the search all use several cores. The search also uses the coordinates to keep neighbors close in memory, which changes its speed but never its answer.

## Speed

These are for a valve housing of 4.1 million points (450 to 500 MB of text), on four cores. `slow/housings.py` makes the meshes and times them.

| Mesh | Bandwidth | `apply` | `restore` |
|-|-|-|-|
| ten-point tetrahedra, corners first | 3,545,151 to 12,083 | 1.7 s, 510 MB | 0.5 s, 280 MB |
| scrambled bricks | 4,082,499 to 8,142 | 1.9 s, 540 MB | 0.6 s, 290 MB |
| scrambled tetrahedra, with gaps and rigid ends | 70,510,409 to 11,848 | 1.7 s, 500 MB | 0.6 s, 280 MB |

With 100,000 sets, a set of all 4.1 million points and a million supports, the bricks take 2.3 s and 620 MB to `apply`, and 1.3 s and 510 MB to `restore`. Sweeping from an end face adds 0.8 s, and brings their bandwidth down to 4,147.

With a row of results for each point, `restore --results` takes 1 s and 400 MB on any of the three. It holds both the table and what it will print, so a large one needs twice its size in memory.

A scrambled mesh whose coordinates are all the same takes about three times as long to `apply`. A few huge elements cost little, however they overlap. Many that all cut across each other are slow: 16 that each have a random half of 100,000 points take about 5 seconds.

## What's proved

These hold for a mesh of any size, from when it has been read until it's handed over to be written. They're proved of the code that `apply` and `restore` run, whatever order the search proposes. The claims in src/main.stet, src/mapping_check.stet and src/results.stet state them.

- Every element joins the same physical points as before, in the same order, and keeps its kind.
- Every set line and every support names the same physical points as before, in the same order, after `apply` and after `restore`. The lines keep their order, their names and their axes.
- Every point, connected or not, is found under the number that the mapping gives it, with its own coordinates and load. No two points get the same number, and no load is lost or doubled.
- The old and new bandwidths are exactly the largest gaps in the old and new meshes.
- Either the bandwidth is smaller and the numbers run from 1 with no gaps, or your numbering is kept. If it's kept, the mesh is unchanged, the mapping gives each point its own number, and no piece is counted as swept from a start.
- Given a renumbered mesh and its own mapping, `restore` gets back the original mesh.
- Once it has read both files, and found them unchanged, `restore` refuses a folder if the mapping's new numbers aren't the mesh's, or the mesh has a check whose digits aren't the mapping's. It accepts any other. That holds with `--results` too.
- `apply` saves its mapping's check and then all of your comments. `restore` finds that very line, and prints the other comments and no more.
- `restore --results` replaces each row's first word with the old number that the mapping gives for it, and changes no other byte of the table.
- A table is never printed if it has no rows, a lone carriage return, a row that names no new number or a line that only looks like a row. The step that checks a table refuses no other, and finds the first faulty line. That the command then prints a good table, or reports that line, is only tested.

**It isn't proved that your files belong together.** An old number is that of the same physical point only if the mapping and the table both go with this mesh.txt. The check catches another run's mapping, short of a remote chance, and that's only tested. Nothing checks where a table came from.

Three parts of reading are proved too, given the numbers that were found in the text:

- Sorting keeps each point's coordinates with its number, and each load with its point. A list of points is refused just if it repeats a number.
- A number is looked up as the point that has it, or as none if there's no such point.
- A mapping's pairs, in any order, give back that very mapping. They're refused just if a number is repeated on one side.

The proofs are about runs that finish, and don't rule out a stop on an internal check. They take the standard library's claims on trust.

## What's checked on every run

- The search lists each point exactly once. The mesh that was read names only points that exist, has a kind for each element and a name for each set line, and has at most one load for each point. A piece that takes a start's candidate is measured before and after, and has become narrower. Otherwise the program would stop, and save nothing.

## What's only tested

- Turning text into a mesh or a mapping and back, and the wording of the report. Reading in chunks is compared with reading a line at a time, and each value that's written with what its float would give. The proved rules are also tested from file to file, on generated meshes and on large ones.
- That a lone carriage return is refused wherever it is, with the right line, and after any earlier fault. Most lines of a mesh or a mapping are read by a quick path that has no proof of that.
- Which characters a kind or a name may have, and that a line with any other is refused wherever it stands. Every character is tried inside a name, and a sample at its start.
- Reading a table's bytes and printing them, the wording and exit code of each refusal, and which of two faults on one line is reported. Generated and damaged tables are compared with a plain version, and four million rows go through the built program.
- That different mappings get different digits. That's tried on every order of up to seven points, and every swap among 130. The digits of large mappings are compared with a separate program's.
- That a valid mesh never trips an internal check.
- That the search gives the order of a plain reverse Cuthill-McKee search (src/plain.tests), however its threads take turns, that it finds a good order, and that a better order is used.
- That a start gives the candidate that's described above, that the counts in the report are right, and that the whole mesh is never wider for it. The order and the counts are compared with the plain search's.
- That a support or a start that names no set is refused, and that sets and supports change no mapping by themselves.
- That the coordinates and loads need no second copy. Sorting and renumbering are run in too little memory for one. All that `apply` and `restore` allocate for a mesh is also held to a budget that one more copy, made anywhere, would break.
- That `apply` overwrites nothing and saves both files or neither, despite a kill, a power loss, a failing disk or a second run.
- That `restore` exits with 3 when the room for its output runs out, however long a line or the comments are. That depends on printing in small pieces, and only the pieces' size is proved.
- That an answer never mixes two versions of a file that changed during the run, provided that its size or its time changed too.
