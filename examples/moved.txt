point  ux         uy
    2  0.00E+00   0.00E+00
    9  -4.10E-02  -1.50E+00
   11  NaN        NaN
