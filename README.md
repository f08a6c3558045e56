# renumber

`renumber` gives the points of a structural mesh new numbers, so that a stress calculation on it runs faster. It can then put the old numbers back, on the mesh or on the solver's results.

Two points are *neighbors* if they share an element, and a mesh's *bandwidth* is the largest gap between the numbers of two neighbors. A banded solver stores and works on every entry of the stiffness matrix that lies within that gap of the diagonal. So its memory grows with the bandwidth, and its time with the bandwidth's square. Renumbering by reverse Cuthill-McKee shrinks the bandwidth, and leaves the physical model as it was.

## An example

Run these commands from the top of the project. The first builds the program.

    stet build -o tmp/renumber

The mesh in examples/bracket.txt has twelve points, five elements and a load:

    # A strip of four plates with a tie at its tip, and one point that nothing connects to.
    # Lengths are in mm, and forces in N.
    point 1 0 0 0
    point 2 40 10 0
    point 3 20 0 0
    point 4 10 10 0
    point 5 99 99 0
    point 6 30 10 0
    point 7 40 0 0
    point 8 0 10 0
    point 9 20 10 0
    point 10 30 0 0
    point 11 10 0 0
    point 12 55 25 0
    element quad4 1 11 4 8
    element quad4 11 3 9 4
    element quad4 3 10 6 9
    element quad4 10 7 2 6
    element bar 2 12
    load 7 0 -250 0
    end

Its first element joins points 1 and 11, so its bandwidth is 10, as `tmp/renumber measure examples/bracket.txt` will tell you. `apply` renumbers it, and saves the result in a new folder:

    tmp/renumber apply examples/bracket.txt tmp/new

It prints this report:

    points: 12
    elements: 5
    old bandwidth: 10
    new bandwidth: 3

The folder has two files. tmp/new/mesh.txt is the mesh to give to your solver, and its first element is now `element quad4 2 3 4 1`. tmp/new/mapping.txt lists each point's old number and its new one. If `apply` can't find a smaller bandwidth, it says so, and saves the mesh with the numbers that it had.

`restore` prints the folder's mesh with its old numbers, which here is examples/bracket.txt again, byte for byte:

    tmp/renumber restore tmp/new

Before you use it on your own model, read [Limits and warnings](#limits-and-warnings).

## Results under your old numbers

Your solver reads tmp/new/mesh.txt, and prints a table under the new numbers, such as examples/moved.txt:

    point  ux         uy
        2  0.00E+00   0.00E+00
        9  -4.10E-02  -1.50E+00
       11  NaN        NaN

With `--results`, `restore` prints that table under the old numbers, in place of the mesh:

    tmp/renumber restore tmp/new --results examples/moved.txt

    point  ux         uy
        1  0.00E+00   0.00E+00
        7  -4.10E-02  -1.50E+00
       12  NaN        NaN

## Sweeping from a flange

The program numbers points in a *sweep*, which begins at one point and goes outward in layers of neighbors. That works poorly on a tube or a plate, where it's better to begin with a whole edge or flange. You can name such a *set* of points in the mesh. examples/plate.txt has two, and is clamped along one and held sideways at a corner:

    set root 7 1 10
    set tip 11 6 4
    support root xyz
    support 4 y

Sweeping from a point gives this plate a bandwidth of 5. `--start` names a set to try sweeping from as well, which is called a *start*, and it may be repeated:

    tmp/renumber apply examples/plate.txt tmp/plate --start root --start tip

    points: 12
    elements: 6
    old bandwidth: 11
    new bandwidth: 4
    pieces swept from root: 1
    pieces swept from tip: 0

A *piece* is a part of the mesh that's connected by elements, and each is numbered on its own. The plate is one piece. Its two ends tie, so the one that's named first is used. The counts are all 0 if your numbering is kept, and a start never gives a larger bandwidth than you'd get without it.

tmp/plate/mesh.txt holds the same points under their new numbers:

    set root 12 11 10
    set tip 3 2 1
    support root xyz
    support 1 y

## The files

### A mesh

Spaces and tabs separate a line's words. A line that begins with `#` is a comment, and blank lines are skipped. Every other line has to have one of these forms:

- `point NUMBER X Y Z` gives a point's coordinates. Numbers are positive, may have gaps and may be in any order. All the points come first.
- `element KIND POINT...` joins any number of points, and each is a neighbor of all the others. KIND is any word that begins with a letter of any script (Unicode's category L, in UTF-8), such as `tet10` or `étrier`, and is passed through.
- `load POINT FX FY FZ` puts a force on a point. A point can have only one.
- `set NAME POINT...` lists one or more points. NAME is spelled like a KIND, and is compared byte for byte, so case matters. Lines with the same name make one set. A point may be in many sets, or in one twice.
- `support WHERE AXES` holds a point still, given its number, or a set, given its name. The set may come later in the file, but it has to be there. AXES is `x`, `y`, `z`, `xy`, `xz`, `yz` or `xyz`. Supports may overlap or repeat.
- `end` comes last, and shows that the file wasn't cut short.

A kind or a set's name, in a support too, can't contain a comma, a semicolon, a control character or any other sort of space, such as a no-break space (Unicode's categories Cc and Z). Every command refuses such a line, and says which character it found.

Sets and supports make no points neighbors. They're written after the loads, the set lines and then the supports, each in their original order, and no line is merged, sorted or dropped. Those that you add to mesh.txt are restored too.

### A mapping, and its check

mapping.txt has a line `OLD NEW` for each point, and then `end`.

`apply` begins mesh.txt with the *check*, a comment such as `# mapping check: 07f42f88c0b255db`. Its 16 digits depend on the mapping's pairs and nothing else, so you can edit the mesh, or sort mapping.txt. `restore` takes the first comment of that form as the check, wherever it stands. It refuses a mapping that doesn't fit, as one from another run, and leaves that one line out of what it prints. To `measure` and `apply` it's an ordinary comment, so a mesh that's renumbered twice can be restored twice.

### A table of results

A *row* is a line that begins with a digit, after any spaces or tabs. Its first word runs to the next space, tab or comma, and is a point's new number, perhaps with leading zeros. Only that word is replaced, and all the rest is copied byte for byte. A point may have several rows or none. A table has no comments and no `end`, so such lines are copied like any heading, and rows after them count.

A line *only looks like a row* if it isn't one, but has a digit with nothing before it but spaces, tabs, quotes (`"` or `'`), plus signs, form feeds, no-break spaces and byte order marks, as in `"2",0.7` or `+3 0.1`. The last two count only in UTF-8, and a byte order mark at the file's start is allowed before a row.

A table is refused if it has a row whose first word isn't one of the new numbers, a line that only looks like a row, or no rows at all. The message names the first faulty line, and none of the table is printed. The folder is checked just as it is without `--results`.

### Line endings

In all three files a line ends with `\n` or `\r\n`. Any other carriage return is a *lone* one, and makes the file invalid, even in a comment, since an editor may show what follows it as a line of its own.

## Exit codes

| Code | Meaning |
|-|-|
| 1 | A mesh, a mapping or a table is invalid, or the mapping isn't the mesh's. |
| 2 | The command line is wrong, or a file can't be read or changes while it's being read. A start that's named twice or isn't a set of the mesh counts as wrong, and nothing is saved. |
| 3 | The output can't be written. |
| 102 | The program ran out of memory. |

## Limits and warnings

These can give you wrong numbers with no warning:

- **A point's number in a comment goes stale.** Comments move to the top, unedited, so after `apply`, `# fixed at point 12` may name the wrong point.
- **A number that's joined to a kind or a name isn't renumbered.** Any character that isn't refused is part of the word, as in `bar3`, `bar-3` or `flange_45°`. That includes a character with no width, such as U+200B, and another script's comma, such as U+FF0C. So `set root，7 1` is a set named `root，7`, whose only point is 1.
- **A mesh.txt with no check isn't protected from another run's mapping,** as in a folder from an earlier version. `restore` then takes any mapping whose new numbers are the mesh's. Where there is a check, it catches accidents, and not a forgery.
- **Nothing ties a table to its folder.** One from another run, or one that already has its old numbers, gets wrong numbers if all of its own are among the new ones.
- **Any line of a table that begins with a digit is a row.** So a table of elements' stresses, or a heading such as `12 points`, is renumbered as if it named points.
- **Any line that isn't a row, and doesn't look like one, is copied,** such as `"point","u"`, `+---+` or `-1,2`. So a point's number in it stays the new one.
- **A table that was cut short isn't noticed,** even if the cut is in the middle of a number.
- **A change to a file during a run isn't noticed if it keeps the file's size and time.** If either differs, the run is refused, even if the file was only touched.

These limit what the program takes and gives:

- The bandwidth that it finds is usually good, but needn't be the smallest there is.
- Point numbers go up to 2^63 - 1. A mesh can have 2^32 - 1 points, as many mentions of points in elements, and as many again in sets.
- A mesh's values are read as 64-bit floats, and written with the fewest digits that give the same float, so `1.50` becomes `1.5`, and `1e-400` becomes `0`. `restore` gives back the same bytes only for a file that was already laid out and spelled as the program writes it.
- The folder for `apply` mustn't exist yet, and appears whole or not at all. An `apply` that's interrupted while it saves leaves a hidden folder, .partial-tree-of-FOLDER, which the next `apply` to the same folder removes.
- `restore` refuses a mesh.txt or mapping.txt that's a link out of its folder. The folder itself may be a link.
- A run takes one table, and a second `--results` gives exit code 2. The table's columns aren't lined up again.
- `restore --results` holds both the table and what it will print, so a large table needs twice its size in memory.
- A scrambled mesh whose coordinates are all the same takes about three times as long to `apply`.
- A few huge elements cost little, however they overlap, but many that all cut across each other are slow. Sixteen that each have a random half of 100,000 points take about 5 seconds.

## How it works

For each piece, the search tries several orders of its points, which are called *candidates*. It sweeps from a point with the fewest neighbors, and sweeps again from the last layer until it has found two opposite edges. Then it sweeps from up to four more points near each edge, and reverses the best sweep. If none beats the order that the piece came in, that order stays.

Each start then gives one more candidate to each piece that has points of its set. Those points go first, in the order of a sweep that keeps inside the set, and begins again while any are left. The sweep goes outward from all of them, and is reversed. Throughout, points with fewer neighbors in the whole mesh go first, and then those with lower old numbers. A piece takes its narrowest candidate, if that's narrower than its best without `--start`.

The points and loads are moved in place, with no second copy. The buffers for that hold about one in 30 of them, and up to 32,768 for each core. Reading, writing and the search all use several cores. The search also uses the coordinates to keep neighbors close in memory, which changes its speed but never its answer.

## Speed

These times are for a valve housing of 4.1 million points (450 to 500 MB of text), on four cores. `slow/housings.py` makes the meshes and times them.

| Mesh | Bandwidth | `apply` | `restore` |
|-|-|-|-|
| ten-point tetrahedra, corners first | 3,545,151 to 12,083 | 1.7 s, 510 MB | 0.5 s, 280 MB |
| scrambled bricks | 4,082,499 to 8,142 | 1.9 s, 540 MB | 0.6 s, 290 MB |
| scrambled tetrahedra, with gaps and rigid ends | 70,510,409 to 11,848 | 1.7 s, 500 MB | 0.6 s, 280 MB |

With 100,000 sets, a set of all 4.1 million points and a million supports, the bricks take 2.3 s and 620 MB to `apply`, and 1.3 s and 510 MB to `restore`. Sweeping from an end face adds 0.8 s, and brings their bandwidth down to 4,147.

With a row of results for each point, `restore --results` takes 1 s and 400 MB on any of the three.

## What's proved

The compiler proves that these rules hold for a mesh of any size, from when it has been read until it's handed over to be written. They're proved of the code that `apply` and `restore` run, whatever order the search proposes. The claims in src/main.stet, src/command/, src/mapping_check.stet and src/results.stet state them.

- Every element joins the same physical points as before, in the same order, and keeps its kind.
- Every set line and every support names the same physical points as before, in the same order, after `apply` and after `restore`. The lines keep their order, their names and their axes.
- Every point, connected or not, is found under the number that the mapping gives it, with its own coordinates and load. No two points get the same number, and no load is lost or doubled.
- The old and new bandwidths are exactly the largest gaps in the old and new meshes.
- Either the bandwidth is smaller and the numbers run from 1 with no gaps, or your numbering is kept. If it's kept, the mesh is unchanged, the mapping gives each point its own number, and no piece is counted as swept from a start.
- Given a renumbered mesh and its own mapping, `restore` gets back the original mesh.
- Once it has read both files, and found them unchanged, `restore` refuses a folder if the mapping's new numbers aren't the mesh's, or the mesh has a check whose digits aren't the mapping's. It accepts any other. That holds with `--results` too.
- `apply` saves its mapping's check and then all of your comments. `restore` finds that very line, and prints the other comments and no more.
- `restore --results` replaces each row's first word with the old number that the mapping gives for it, and changes no other byte of the table.
- A table is never printed if it has no rows, a lone carriage return, a row that names no new number or a line that only looks like a row. The step that checks a table refuses no other, and finds the first faulty line. That the command then prints a good table, or reports that line, is only tested.

**It isn't proved that your files belong together.** An old number is that of the same physical point only if the mapping and the table both go with this mesh.txt. The check catches another run's mapping, short of a remote chance, and that's only tested. Nothing checks where a table came from.

Three parts of reading are proved too, given the numbers that were found in the text:

- Sorting keeps each point's coordinates with its number, and each load with its point. A list of points is refused just if it repeats a number.
- A number is looked up as the point that has it, or as none if there's no such point.
- A mapping's pairs, in any order, give back that very mapping. They're refused just if a number is repeated on one side.

The proofs are about runs that finish, and don't rule out a stop on an internal check. They take the standard library's claims on trust.

## What's checked on every run

If any of these checks failed, the program would stop, and save nothing.

- The search lists each point exactly once.
- The mesh that was read names only points that exist, has a kind for each element and a name for each set line, and has at most one load for each point.
- A piece that takes a start's candidate is measured before and after, and has become narrower.

## What's only tested

These have tests and no proof. `stet test --scripts` runs the tests, and `stet prove` checks the proofs above.

- Text is turned into the right mesh or mapping and back, and the report is worded as it's shown here. Reading in chunks is compared with reading a line at a time, and each value that's written with what its float would give. The proved rules are also tested from file to file, on generated meshes and on large ones.
- A lone carriage return is refused wherever it is, with the right line, and after any earlier fault. Most lines of a mesh or a mapping are read by a quick path that has no proof of that.
- A kind or a name may have just the characters that are described above, and a line with any other is refused wherever it stands. Every character is tried inside a name, and a sample at its start.
- A table's bytes are read and printed faithfully, each refusal has the right wording and exit code, and the right one of two faults on a line is reported. Generated and damaged tables are compared with a plain version, and four million rows go through the built program.
- Different mappings get different digits. That's tried on every order of up to seven points, and every swap among 130. The digits of large mappings are compared with a separate program's.
- A valid mesh never trips an internal check.
- The search gives the order of a plain reverse Cuthill-McKee search (src/plain.tests), however its threads take turns. It finds a good order, and a better order is used.
- A start gives the candidate that's described above, the counts in the report are right, and the whole mesh is never wider for it. The order and the counts are compared with the plain search's.
- A support or a start that names no set is refused, and sets and supports change no mapping by themselves.
- The coordinates and loads need no second copy. Sorting and renumbering are run in too little memory for one. All that `apply` and `restore` allocate for a mesh is also held to a budget that one more copy, made anywhere, would break.
- `apply` overwrites nothing and saves both files or neither, despite a kill, a power loss, a failing disk or a second run.
- `restore` exits with 3 when the room for its output runs out, however long a line or the comments are. That depends on printing a little at a time, and only the size of each write is proved.
- An answer never mixes two versions of a file that changed during the run, provided that its size or its time changed too.
