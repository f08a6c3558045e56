# A plate that's clamped along its root, and loaded at its tip.
point 1 0 10 0
point 2 20 10 0
point 3 10 0 0
point 4 30 20 0
point 5 10 20 0
point 6 30 10 0
point 7 0 0 0
point 8 20 20 0
point 9 20 0 0
point 10 0 20 0
point 11 30 0 0
point 12 10 10 0
element quad4 7 3 12 1
element quad4 1 12 5 10
element quad4 3 9 2 12
element quad4 12 2 8 5
element quad4 9 11 6 2
element quad4 2 6 4 8
load 6 0 0 -50
set root 7 1 10
set tip 11 6 4
support root xyz
support 4 y
end
