buffer  offset  size  align  first  last  overwrites
raw          0   100      4      0     1
gray       100    60      4      1     2
edges        0   100      4      2     3

tried                  bytes
largest first            160
longest life first       160
most byte-steps first    160
busiest step first       160
earliest first           160
bottom up                160

lower bound: 160 bytes, at step 1
plan: 160 bytes (largest first), optimal
run: passed, 260 bytes written and read back
