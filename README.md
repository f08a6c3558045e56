# renumber

Renumbers a structural mesh by reverse Cuthill-McKee, so that connected points have numbers that are close together. You get the new mesh, the mapping, and the *bandwidth*: the largest gap between the numbers of two points that share an element.

    stet build -o tmp/renumber

    tmp/renumber measure examples/bracket.txt         # prints its bandwidth
    tmp/renumber apply examples/bracket.txt tmp/new   # saves mesh.txt and mapping.txt in tmp/new
    tmp/renumber restore tmp/new                      # prints the mesh with its original numbers

`apply` prints:

    points: 12
    elements: 5
    old bandwidth: 10
    new bandwidth: 3

Its folder mustn't exist yet, and appears whole or not at all. If no candidate has a smaller bandwidth, it says so, and saves the mesh with the numbers that it had.

The exit code is 1 for an invalid file, 2 for a wrong command line or a file that can't be read, and 3 for output that can't be written.

## The files

    # A comment takes a whole line.
    point 10 0 0 0
    point 20 1.5 0 2e3
    element bar 10 20
    load 20 0 0 -9.81
    end

- `point NUMBER X Y Z`. Numbers are positive, may have gaps and may be in any order. All the points come first.
- `element KIND POINT...` joins any number of points, and each is a neighbor of all the others. KIND is any word that begins with a letter, such as `tet10`, and is passed through.
- `load POINT FX FY FZ`, at most once for each point.
- `end` shows that the file wasn't cut short.

mapping.txt has a line `OLD NEW` for each point, and then `end`.

## How it works

Each connected piece is numbered on its own. The search sweeps outward in layers from a point with the fewest neighbors, and starts again from the last layer until it has found two opposite edges. Then it tries up to four more starts near each edge, and reverses the best sweep. If none beats the order that the piece came in, that order stays. The result is usually good, but it needn't be the smallest bandwidth there is.

The points and loads are moved in place, with no second copy. Reading, writing and the search all use several cores. The search also uses the coordinates to keep neighbors close in memory, which changes its speed but never its answer.

## Speed

These are for a valve housing of 4.1 million points (450 to 500 MB of text), on four cores. `slow/housings.py` makes the meshes and times them.

| Mesh | Bandwidth | `apply` | `restore` |
|-|-|-|-|
| ten-point tetrahedra, corners first | 3,545,151 to 12,083 | 1.7 s, 510 MB | 0.5 s, 280 MB |
| scrambled bricks | 4,082,499 to 8,142 | 1.9 s, 540 MB | 0.6 s, 290 MB |
| scrambled tetrahedra, with gaps and rigid ends | 70,510,409 to 11,848 | 1.7 s, 500 MB | 0.6 s, 280 MB |

A scrambled mesh whose coordinates are all the same takes about three times as long to `apply`. One huge element costs little, but two that share 100,000 points take about 7 seconds, since each pair of those points is looked at.

## What's proved

- The new bandwidth that the renumbering works out is never larger than the old one. That the two figures are right is only tested.

The other proofs are of small helpers. The main rules were proved before the program was tuned, and their claims are now marked `tested`.

## What's checked on every run

- The search lists each point exactly once, and the elements name only points that exist. Otherwise the program would stop, and save nothing.
- `restore` only takes a mapping that's one to one, and whose new numbers are just the mesh's points. It can't tell if you've swapped in another mapping with the same numbers.

## What's only tested

These are tested in memory and from file to file, on generated meshes and on large ones:

- Every element joins the same physical points as before, in the same order, and keeps its kind.
- Every point, connected or not, is found under the number that the mapping gives it, with its own coordinates and load. No two points get the same number.
- Renumbering by a mapping and then by its reverse gives back the identical mesh.
- The old and new bandwidths are exactly the largest gaps in the old and new meshes.
- Either the bandwidth is smaller, or the mesh is unchanged.

These have tests of their own:

- Reading, writing and the printed report. Reading in chunks is compared with reading a line at a time, and each value that's written with what its float would give.
- That the search gives the order of a plain reverse Cuthill-McKee search (src/plain.tests), however its threads take turns, that it finds a good order, and that a better order is used.
- That moving the points needs no second copy.
- That `apply` overwrites nothing and saves both files or neither, despite a kill, a power loss, a failing disk or a second run.
