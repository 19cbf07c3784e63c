buffer  offset  size  align  first  last  overwrites
a            0     5     12      0     0
b           12     5     12      0     0

tried                  bytes
largest first             17
longest life first        17
most byte-steps first     17
busiest step first        17
earliest first            17
bottom up                 17

lower bound: 13 bytes, at step 0
plan: 17 bytes (largest first), 4 bytes (30.77%) above the bound
run: passed, 10 bytes written and read back
