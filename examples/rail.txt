# name  x y z  width depth height
rail    1 0 2  1 4 1
post    2 0 0  1 1 5
