# name       x  y  z  width depth height
square       0  0 -1   14  12  1

inn          0  0  0    5   3  4
inn-roof     0  0  4    6   4  1
chimney      1  1  5    1   1  2

# The awning passes behind the flagpole and over the counter, which runs in front of the flagpole.
counter      2  7  0    4   1  1
flagpole     3  6  0    1   1  4
awning       2  5  1    1   4  1

gate-left    9  2  0    1   1  3
gate-right  12  2  0    1   1  3
gate-top     9  2  3    4   1  1

fence        8  9  0    5   1  1
handrail     8  7  1    1   4  1
