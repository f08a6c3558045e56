#!/usr/bin/env python3
# Runs the built program, $PROGRAM, on large meshes, and checks what it writes with code that shares
# nothing with it. It starts in an empty folder. An argument sets the housing's length in rings.
import filecmp
import math
import os
import random
import subprocess
import sys
import time

AROUND, THROUGH = 96, 6


def write_mesh(places, elements, sets, supports):
    """Saves in.txt with scrambled numbers, laid out just as the program writes a mesh."""
    rng = random.Random(1)
    numbers = list(range(1, len(places) + 1))
    rng.shuffle(numbers)
    rng.shuffle(elements)
    in_order = sorted(range(len(places)), key=numbers.__getitem__)
    with open("in.txt", "w") as out:
        for p in in_order:
            out.write("point %d %.7g %.7g %.7g\n" % (numbers[p], *places[p]))
        for kind, points in elements:
            out.write(f"element {kind} {' '.join(str(numbers[p]) for p in points)}\n")
        for p in in_order:
            if p % 11 == 0:
                out.write(f"load {numbers[p]} 0 {p} -9.81\n")
        for name, points in sets:
            out.write(f"set {name} {' '.join(str(numbers[p]) for p in points)}\n")
        for where in supports:
            out.write(f"support {where if isinstance(where, str) else numbers[where]} xz\n")
        out.write("end\n")


def physical(path):
    """Returns what a mesh is apart from its numbers, and its bandwidth."""
    places, loads, elements, others, bandwidth = {}, {}, [], [], 0
    for line in open(path):
        keyword, *words = line.split()
        if keyword == "point":
            places[words[0]] = " ".join(words[1:])
        elif keyword == "load":
            loads[places[words[0]]] = words[1:]
        elif keyword == "element":
            elements.append(hash((words[0], *(places[word] for word in words[1:]))))
            numbers = [int(word) for word in words[1:]]
            bandwidth = max(bandwidth, max(numbers) - min(numbers))
        elif keyword in ("set", "support"):
            others.append(hash((keyword, *(places.get(word, word) for word in words))))
    return (sorted(places.values()), loads, elements, others), bandwidth


def mix(n):
    """The scrambler of SplitMix64."""
    n = (n ^ n >> 30) * 0xBF58476D1CE4E5B9 % 2**64
    n = (n ^ n >> 27) * 0x94D049BB133111EB % 2**64
    return n ^ n >> 31


def check_line(path):
    pairs = (map(int, line.split()) for line in open(path) if line[0].isdigit())
    total = sum(mix((mix(old) + new) % 2**64) for old, new in pairs)
    return f"# mapping check: {total % 2**64:016x}\n"


def check(name, places, elements, limit, sets=(), supports=(), swept={}):
    """`swept` has the starts, each with the count of pieces that should take its candidate."""
    write_mesh(places, elements, sets, supports)
    options = [f"--start={start}" for start in swept]
    program = os.environ["PROGRAM"]
    started = time.monotonic()
    report = subprocess.check_output([program, "apply", "in.txt", name, *options], text=True)
    seconds = time.monotonic() - started
    before, old = physical("in.txt")
    after, new = physical(f"{name}/mesh.txt")
    print(f"{name}: {len(places)} points, bandwidth {old} to {new}, in {seconds:.1f} s")
    assert after == before, "the model changed"
    assert open(f"{name}/mesh.txt").readline() == check_line(f"{name}/mapping.txt")
    assert f"old bandwidth: {old}\nnew bandwidth: {new}\n" in report, report
    assert report.endswith("".join(f"pieces swept from {s}: {n}\n" for s, n in swept.items()))
    assert new <= limit, f"expected a bandwidth of at most {limit}"
    with open("back.txt", "w") as back:
        subprocess.run([program, "restore", name], stdout=back, check=True)
    assert filecmp.cmp("in.txt", "back.txt", shallow=False), "the mapping didn't reverse"


def housing(rings):
    """A thick-walled tube of bricks, with a bulge in the middle."""
    places, elements = [], []
    for ring in range(rings):
        bore = 80 + 40 * math.exp(-(((ring - rings / 2) / (rings / 8)) ** 2))
        for step in range(AROUND):
            angle = 2 * math.pi * (step + 0.5) / AROUND
            for layer in range(THROUGH):
                radius = bore + 5 * layer
                places.append((radius * math.cos(angle), radius * math.sin(angle), ring * 2.5))
                if ring and layer:
                    face = [(step, 0), (step + 1, 0), (step + 1, 1), (step, 1)]
                    elements.append(("hex8", [
                        (r * AROUND + s % AROUND) * THROUGH + layer - inward
                        for r in (ring - 1, ring) for s, inward in face
                    ]))
    return places, elements


def row(size):
    return [(x, 0, 0) for x in range(size)]


# A layer that spreads from one point can cover up to two of the tube's cross-sections.
rings = int(sys.argv[1]) if len(sys.argv) > 1 else 300
check("housing", *housing(rings), limit=2.1 * AROUND * THROUGH)

# A pipe is read in order, and a file in chunks on all cores. Neither the way nor the cores matter.
with open("in.txt", "rb") as mesh:
    subprocess.run(
        [os.environ["PROGRAM"], "apply", "/dev/stdin", "piped"], input=mesh.read(), check=True,
        stdout=subprocess.DEVNULL, env={**os.environ, "STET_CORES": "1"})
for name in "mesh.txt", "mapping.txt":
    assert filecmp.cmp(f"housing/{name}", f"piped/{name}", shallow=False), f"{name} differs"

# Shapes that would make a careless version take quadratic time or memory.
SIZE = 150_000
check("chain", row(SIZE), [("bar", [p, p + 1]) for p in range(SIZE - 1)], limit=1)
check("pieces", row(SIZE), [("tri3", [p, p + 1, p + 2]) for p in range(0, SIZE, 4)], limit=2)
check("star", row(SIZE), [("bar", [0, p]) for p in range(1, SIZE // 2)], limit=SIZE // 2 - 2)
check("rigid", row(SIZE), [("rigid", range(SIZE // 2))], limit=SIZE // 2 - 1)

# A sweep from a whole end face has about one cross-section in each layer. The other start is a set
# of two million mentions on one line.
places, elements = housing(rings // 3)
FACE = AROUND * THROUGH
sets = [("all", list(range(len(places))) * 35), ("inlet", range(FACE))]
check("flange", places, elements, 1.1 * FACE, sets, ["inlet", 7], {"all": 0, "inlet": 1})

# There are 100,000 sets, each with a support. One start has points in every piece, and a thousand
# others are each in one.
plates = [
    ("quad4", [p, p + 1, p + 4, p + 3])
    for first in range(0, SIZE, 15) for p in range(first, first + 12) if p % 3 < 2
]
sets = [(f"s{p}", [p]) for p in range(100_000)] + [("ends", [p]) for p in range(SIZE) if p % 15 < 3]
supports = [name for name, _ in sets] + list(range(SIZE))
swept = {"ends": SIZE // 15, **{f"s{p}": 0 for p in range(0, 100_000, 100)}}
check("plates", row(SIZE), plates, 4, sets, supports, swept)


def restore_results(table, path):
    """Sends the table through a file, or through a pipe if `path` is /dev/stdin."""
    is_piped = path == "/dev/stdin"
    if not is_piped:
        with open(path, "wb") as out:
            out.write(table)
    return subprocess.run(
        [os.environ["PROGRAM"], "restore", "--results", path, "plates"],
        input=table if is_piped else b"", capture_output=True)


def table_for(mesh, order):
    """Four million rows, each with its own point's x, and a heading in Latin-1 for each step."""
    points = (line.split() for line in open(mesh, "rb") if line.startswith(b"point"))
    numbers = {int(words[2]): words[1] for words in points}
    step = b"".join(b"  %s %d NaN\r\n" % (numbers[x], x) for x in order)
    return (b"point u (\xb5m)\r\n" + step) * 27


order = random.Random(2).sample(range(SIZE), SIZE)
solved, expected = table_for("plates/mesh.txt", order), table_for("in.txt", order)
assert solved != expected
for path in "moved.txt", "/dev/stdin":
    restored = restore_results(solved, path)
    assert restored.returncode == 0 and restored.stdout == expected, restored.stderr

    # A fault on the very last line still means that nothing is printed.
    refused = restore_results(solved + b"%d 0" % (SIZE + 1), path)
    assert refused.returncode == 1 and refused.stdout == b"", refused.stderr
    assert f"{path}: line {27 * (SIZE + 1) + 1}: ".encode() in refused.stderr, refused.stderr
