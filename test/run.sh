#!/bin/sh
# Runs the built program, $PROGRAM, on a small mesh. It starts in an empty folder.
set -eu

cat > chain.txt <<'END'
point 1 0 0 0
point 2 20 0 0
point 3 10 0 0
element bar 1 3
element bar 3 2
load 2 0 0 -9.81
end
END

"$PROGRAM" measure chain.txt | grep -qx 'bandwidth: 2'
"$PROGRAM" --help | grep -q usage

"$PROGRAM" apply chain.txt out | grep -qx 'new bandwidth: 1'
"$PROGRAM" measure out/mesh.txt | grep -qx 'bandwidth: 1'
grep -qx 'load 1 0 0 -9.81' out/mesh.txt
"$PROGRAM" restore out | diff chain.txt -

# An option before the operands doesn't change which folder may be written.
{ grep -v '^end' chain.txt; printf 'set root 1\nsupport root xyz\nend\n'; } > held.txt
"$PROGRAM" apply --start root held.txt held | grep -qx 'pieces swept from root: 0'
"$PROGRAM" restore held | diff held.txt -

# Output that couldn't be written isn't reported as a success.
code=0
"$PROGRAM" restore out > /dev/full 2> /dev/null || code=$?
[ "$code" = 3 ]
