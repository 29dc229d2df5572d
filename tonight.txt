# Tuesday
7 x 8 =

2 + 3 * 4 = 14
3+4-7
