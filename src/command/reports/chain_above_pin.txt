buffer  offset     size  align  first  last  overwrites
s0         128  1000000     64      0     1
s1         128  1000000     64      1     2  s0
s2         128  1000000     64      2     3  s1
s3         128  1000000     64      3     4  s2
s4         128  1000000     64      4     5  s3
status       0      128     64      5     5

tried                    bytes
largest first          2000000
longest life first     2000000
most byte-steps first  2000000
busiest step first     2000128
earliest first         2000000
bottom up              2000128
search 1               1000128
search 2               1000128
search 3               1000128
search 4               1000128

lower bound: 1000128 bytes, at step 5
plan: 1000128 bytes (search 1), optimal
run: passed, 5000128 bytes written and read back
