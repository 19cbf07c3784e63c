buffer  offset  size  align  first  last  overwrites
a            0   100     64      0     0
b          128   100     64      0     0
table      100    20      4      0     0
unused       0     0   4096      0     0

tried                  bytes
largest first            228
longest life first       228
most byte-steps first    228
busiest step first       228
earliest first           228
bottom up                228

lower bound: 228 bytes, at step 0
plan: 228 bytes (largest first), optimal
run: passed, 220 bytes written and read back
