# name  x y z  width depth height
beam    0 1 0  3 1 1
post    1 0 0  1 1 3
rail    0 0 1  1 3 1
