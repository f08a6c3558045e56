#!/usr/bin/env python3
# Has the built program, $PROGRAM, run out of room for its output. It starts in an empty folder.
import os
import subprocess

with open("in.txt", "w") as mesh:
    mesh.write("# element bar 1 2 x\n" * 3_500_000 + "point 1 0 0 0\nend\n")
subprocess.check_output([os.environ["PROGRAM"], "apply", "in.txt", "out"])
with open("/dev/full", "w") as full:
    stopped = subprocess.run(
        [os.environ["PROGRAM"], "restore", "out"], stdout=full, stderr=subprocess.PIPE)
assert stopped.returncode == 3 and b"the output is incomplete" in stopped.stderr, stopped
