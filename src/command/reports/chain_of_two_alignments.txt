buffer  offset  size  align  first  last  overwrites
header       0   100      4      0     0
in         108  1000      4      0     1
out        108  1000      6      1     2  in

tried                  bytes
largest first           2104
longest life first      2104
most byte-steps first   2104
busiest step first      2104
earliest first          2104
bottom up               2104
search 1                1108
search 2                1108
search 3                1108
search 4                1108

lower bound: 1100 bytes, at step 0
plan: 1108 bytes (search 1), 8 bytes (0.73%) above the bound
run: passed, 2100 bytes written and read back
