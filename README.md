# renumber

Renumbers a structural mesh by reverse Cuthill-McKee, so that connected points have numbers that are close together. You get the new mesh, the mapping, and the *bandwidth*: the largest gap between the numbers of two points that share an element.

    stet build -o tmp/renumber

    tmp/renumber measure examples/bracket.txt         # prints its bandwidth
    tmp/renumber apply examples/bracket.txt tmp/new   # saves mesh.txt and mapping.txt in tmp/new
    tmp/renumber restore tmp/new                      # prints the mesh with its original numbers

`apply` prints:

    points: 12
    elements: 5
    old bandwidth: 10
    new bandwidth: 3

Its folder mustn't exist yet, and appears whole or not at all. If no candidate has a smaller bandwidth, it says so, and saves the mesh with the numbers that it had.

The exit code is 1 for an invalid file, 2 for a wrong command line or a file that can't be read, and 3 for output that can't be written.

## The files

    # A comment takes a whole line.
    point 10 0 0 0
    point 20 1.5 0 2e3
    element bar 10 20
    load 20 0 0 -9.81
    end

- `point NUMBER X Y Z`. Numbers are positive, may have gaps and may be in any order. All the points come first.
- `element KIND POINT...` joins any number of points, and each is a neighbor of all the others. KIND is any word that begins with a letter, such as `tet10`, and is passed through.
- `load POINT FX FY FZ`, at most once for each point.
- `end` shows that the file wasn't cut short.

mapping.txt has a line `OLD NEW` for each point, and then `end`.

## How it works

Each connected piece is numbered on its own. The search sweeps outward in layers from a point with the fewest neighbors, and starts again from the last layer until it has found two opposite edges. Then it tries up to four more starts near each edge, and reverses the best sweep. If none beats the order that the piece came in, that order stays. The result is usually good, but it needn't be the smallest bandwidth there is.

On four cores, a scrambled housing of 4.1 million points and 3.8 million bricks (450 MB of text) takes about 6 seconds and 1 GB. Its bandwidth falls from 4,095,528 to 8,175. The points and loads are moved by swaps and never copied, and most of that memory is the search's tables of connections. One huge element costs little, but two that share 100,000 points take about 12 seconds, since each pair of those points is looked at.

## What's proved

These hold for any mesh, from when it has been read until it's written:

- Every element joins the same physical points as before, in the same order, and keeps its kind.
- Every point, connected or not, is found under the number that the mapping gives it, with its own coordinates and load. No two points get the same number.
- Renumbering by a mapping and then by its reverse gives back the identical mesh.
- The old and new bandwidths are exactly the largest gaps in the old and new meshes.
- Either the bandwidth is smaller, or the mesh is unchanged.

## What's checked on every run

- The search lists each point exactly once. Otherwise the program would stop, and save nothing.
- `restore` only takes a mapping that's one to one, and whose new numbers are just the mesh's points. It can't tell if you've swapped in another mapping with the same numbers.

## What's only tested

- Reading, writing and the printed report. The rules above are also tested from file to file, on generated meshes and on large ones.
- That the search follows reverse Cuthill-McKee, that it finds a good order, and that a better order is used.
- That moving the points needs no second copy.
- That `apply` overwrites nothing and saves both files or neither, despite a kill, a power loss, a failing disk or a second run.
