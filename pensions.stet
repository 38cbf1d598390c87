// Values promised pensions, for a program in C.
