buffer  offset     size  align  first  last  overwrites
head1        0      100      4      0     0
in1        128  1000000      4      0     1
out1       128  1000000     64      1     2  in1
raw        256   999872    256     10    11
gray       256   999872      8     11    12  raw
edges      256   999872      8     12    13  gray
status       0      200      4     13    13

tried                    bytes
largest first          2000128
longest life first     2000128
most byte-steps first  2000128
busiest step first     2000128
earliest first         2000128
bottom up              2000128
search 1               1000128
search 2               1000128
search 3               1000128
search 4               1000128

lower bound: 1000100 bytes, at step 0
plan: 1000128 bytes (search 1), 28 bytes (0.01%) above the bound
run: passed, 4999916 bytes written and read back
