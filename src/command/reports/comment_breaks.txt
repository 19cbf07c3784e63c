buffer  offset  size  align  first  last  overwrites
unused       0     0      1      0     1

tried                  bytes
largest first              0
longest life first         0
most byte-steps first      0
busiest step first         0
earliest first             0
bottom up                  0

lower bound: 0 bytes, at step 0
plan: 0 bytes (largest first), optimal
run: passed, 0 bytes written and read back
