#!/usr/bin/env python3
# Has the built program, $PROGRAM, run out of room for its output. It starts in an empty folder.
import filecmp
import os
import resource
import shutil
import signal
import subprocess

PROGRAM = os.environ["PROGRAM"]
SIZE = 80_000_000
NUMBER = 2**63 - 1
POINT = f"point {NUMBER} 0 0 0\n"


def much(text):
    return text * (SIZE // len(text))


def restore(options, path, room):
    def limit():
        signal.signal(signal.SIGXFSZ, signal.SIG_IGN)
        resource.setrlimit(resource.RLIMIT_FSIZE, (room, room))

    with open(path, "w") as out:
        return subprocess.run(
            [PROGRAM, "restore", "out", *options],
            stdout=out, stderr=subprocess.PIPE, preexec_fn=limit)


def check(name, *options):
    """`restore` has to print just what's in in.txt, or else say that it couldn't."""
    size = os.path.getsize("in.txt")
    for path, room in ("/dev/full", size), ("back.txt", 1_000_000), ("back.txt", size - 1):
        run = restore(options, path, room)
        assert run.returncode == 3 and b"the output is incomplete" in run.stderr, (name, room, run)
    assert restore(options, "back.txt", size).returncode == 0, name
    assert filecmp.cmp("in.txt", "back.txt", shallow=False), name


def check_mesh(name, text):
    with open("in.txt", "w") as mesh:
        mesh.write(text + "end\n")
    shutil.rmtree("out", ignore_errors=True)
    subprocess.check_output([PROGRAM, "apply", "in.txt", "out"])
    check(name)


def check_table(name, text):
    """The table is for the last mesh that was checked, which has to have kept its numbers."""
    with open("in.txt", "w") as table:
        table.write(text)
    check(name, "--results", "in.txt")


# These are the parts of the output whose size has no limit.
check_mesh("many comments", much("# element bar 1 2 x\n") + POINT)
check_mesh("one comment", f"# {much('x')}\n{POINT}")
for keyword in "element", "set":
    check_mesh(f"one long {keyword}", f"{POINT}{keyword} a{much(f' {NUMBER}')}\n")
    check_mesh(f"one {keyword} with a long name", f"{POINT}{keyword} {much('a')} {NUMBER}\n")
NAME = "n" * 4000
check_mesh("many long kinds", POINT + much(f"element {NAME} {NUMBER}\n"))
check_mesh("many long supports", f"{POINT}set {NAME} {NUMBER}\n" + much(f"support {NAME} x\n"))

check_table("one long row", f"{NUMBER}{much(' 0.5')}\n")
check_table("four million rows", f"  {NUMBER} 0.5 NaN\r\n" * 4_000_000)

# This mesh takes many pages, and a write that fails has to stop the cores that make the later ones.
NUMBERS = range(1, 400_000)
points = "".join(f"point {n} {n} 0 0\n" for n in NUMBERS)
check_mesh("many pages", points + "".join(f"element bar {n} {n + 1}\n" for n in NUMBERS[:-1]))
