buffer  offset  size  align  first  last  overwrites
a            0   100     64      0     0
b          128   100     64      0     0
c          256   100     64      0     0

tried                  bytes
largest first            356
longest life first       356
most byte-steps first    356
busiest step first       356
earliest first           356
bottom up                356

lower bound: 356 bytes, at step 0
plan: 356 bytes (largest first), optimal
run: passed, 300 bytes written and read back
