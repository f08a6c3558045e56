#!/usr/bin/env python3
# Times `apply`, `restore` and `restore --results` on a valve housing of 4 million points, in three
# forms, and checks the answers. It runs the built program, $PROGRAM, and keeps its meshes in the
# current folder, where they take 1.5 GB. Making them takes a few minutes, so a second run uses the
# same ones.
import filecmp
import hashlib
import itertools
import math
import multiprocessing
import os
import random
import shutil
import subprocess
import time

RINGS, AROUND, THROUGH = 1001, 240, 17
SIZE = RINGS * AROUND * THROUGH
EDGES = [(0, 1), (1, 2), (0, 2), (0, 3), (1, 3), (2, 3)]

# The start of the SHA-256 of each form's mapping.txt, as the program wrote it before it was tuned.
MAPPINGS = {"meshed": "70e5c23cc2b8628f", "bricks": "0d7c7ce24655f871", "tied": "4be58bd50a4d087d"}


def point(ring, step, layer):
    return (ring * AROUND + step % AROUND) * THROUGH + layer


def cells(side):
    return itertools.product(*(range(0, end, side) for end in (RINGS - 1, AROUND, THROUGH - 1)))


def bricks():
    face = [(0, 0), (1, 0), (1, 1), (0, 1)]
    return [
        [point(ring + r, step + s, layer + t) for r in (0, 1) for s, t in face]
        for ring, step, layer in cells(1)
    ]


def tetrahedra():
    """Cuts each cell into six, which have four corners and then six midside points."""
    shapes = []
    for axes in itertools.permutations(range(3)):
        corners = [[2 * (axis in axes[:k]) for axis in range(3)] for k in range(4)]
        middles = [[(a + b) // 2 for a, b in zip(corners[i], corners[j])] for i, j in EDGES]
        shapes.append(corners + middles)
    return [
        [point(ring + r, step + s, layer + t) for r, s, t in shape]
        for ring, step, layer in cells(2) for shape in shapes
    ]


def write_mesh(form):
    kind, elements = ("hex8", bricks()) if form == "bricks" else ("tet10", tetrahedra())
    if form == "meshed":
        corners = sorted({p for element in elements for p in element[:4]})
        order = list(dict.fromkeys(itertools.chain(corners, *elements)))
    else:
        rng, order = random.Random(1), list(range(SIZE))
        rng.shuffle(order)
        rng.shuffle(elements)
    numbers, per_range = [""] * SIZE, SIZE // 8 if form == "tied" else SIZE
    for at, p in enumerate(order):
        numbers[p] = str(at // per_range * 10_000_000 + at % per_range + 1)

    def angle(p):
        return 2 * math.pi * (p // THROUGH % AROUND + 0.5) / AROUND

    with open(f"{form}.part", "w") as out:
        for p in order:
            ring = p // THROUGH // AROUND
            radius = 80 + 40 * math.exp(-((8 * ring / RINGS - 4) ** 2)) + p % THROUGH * 3.1234567
            place = radius * math.cos(angle(p)), radius * math.sin(angle(p)), ring * 1.23456789
            out.write("point %s %.9g %.9g %.9g\n" % (numbers[p], *place))
        for element in elements:
            out.write(f"element {kind} {' '.join(numbers[p] for p in element)}\n")
        if form == "tied":
            for face in numbers[:AROUND * THROUGH], numbers[-AROUND * THROUGH:]:
                out.write(f"element rigid {' '.join(face)}\n")
        for p in order:
            if p % THROUGH == 0:
                force = 345.678 * math.cos(angle(p)), 345.678 * math.sin(angle(p))
                out.write("load %s %.9g %.9g 0\n" % (numbers[p], *force))
        out.write("end\n")
    os.rename(f"{form}.part", f"{form}.txt")


def rows(mesh):
    """A row of results for each point, which has its number and then its own coordinates."""
    with open(mesh) as lines:
        yield from (line[len("point"):] for line in lines if line.startswith("point"))


def unordered_hash(lines):
    return sum(map(hash, lines))


def run(arguments, output):
    with open(output, "w") as out:
        started = time.monotonic()
        child = subprocess.Popen([os.environ["PROGRAM"], *arguments], stdout=out)
        _, status, usage = os.wait4(child.pid, 0)
        assert status == 0, f"{arguments} failed"
        return f"{arguments[0]} {time.monotonic() - started:.2f} s, {usage.ru_maxrss // 1000} MB"


if __name__ == "__main__":
    with multiprocessing.Pool(3) as pool:
        pool.map(write_mesh, [form for form in MAPPINGS if not os.path.exists(f"{form}.txt")])
    for form, expected in MAPPINGS.items():
        shutil.rmtree(form, ignore_errors=True)
        applied = run(["apply", f"{form}.txt", form], "report.txt")
        print(f"{form}: {applied}; {run(['restore', form], 'back.txt')}")
        assert filecmp.cmp(f"{form}.txt", "back.txt", shallow=False), "the mapping didn't reverse"
        os.remove("back.txt")
        with open(f"{form}/mapping.txt", "rb") as mapping:
            digest = hashlib.sha256(mapping.read()).hexdigest()
        assert digest.startswith(expected), f"the mapping has changed, and its hash is {digest}"
        with open("moved.txt", "w") as moved:
            moved.writelines(rows(f"{form}/mesh.txt"))
        restored = run(["restore", form, "--results", "moved.txt"], "back.txt")
        print(f"  with a row of results for each point: {restored}")
        assert unordered_hash(open("back.txt")) == unordered_hash(rows(f"{form}.txt")), "wrong rows"
        os.remove("moved.txt")
        os.remove("back.txt")
