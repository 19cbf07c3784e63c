buffer  offset  size  align  first  last  overwrites
seed         0     1     64      0     1
out          0   128     64      1     2  seed
c          128   100     64      1     2
d          256   100     64      1     2

tried                  bytes
largest first            356
longest life first       356
most byte-steps first    356
busiest step first       356
earliest first           356
bottom up                356

lower bound: 356 bytes, at step 2
plan: 356 bytes (largest first), optimal
run: passed, 329 bytes written and read back
