buffer  offset     size  align  first  last  overwrites
header       0      100      4      0     0
in         128  1000000      4      0     1
out        128  1000000     64      1     2  in

tried                    bytes
largest first          2000128
longest life first     2000128
most byte-steps first  2000128
busiest step first     2000128
earliest first         2000128
bottom up              2000128
search 1               1000128
search 2               1000128
search 3               1000128
search 4               1000128

lower bound: 1000100 bytes, at step 0
plan: 1000128 bytes (search 1), 28 bytes (0.01%) above the bound
fit: yes, with 48448 bytes to spare
run: passed, 2000100 bytes written and read back
