# A strip of four plates with a tie at its tip, and one point that nothing connects to.
# Lengths are in mm, and forces in N.
point 1 0 0 0
point 2 40 10 0
point 3 20 0 0
point 4 10 10 0
point 5 99 99 0
point 6 30 10 0
point 7 40 0 0
point 8 0 10 0
point 9 20 10 0
point 10 30 0 0
point 11 10 0 0
point 12 55 25 0
element quad4 1 11 4 8
element quad4 11 3 9 4
element quad4 3 10 6 9
element quad4 10 7 2 6
element bar 2 12
load 7 0 -250 0
end
