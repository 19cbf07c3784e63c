buffer  offset  size  align  first  last  overwrites
camera     200   100      4      0     1
work         0   200      4      1     2
frame        0   300      4      3     3

tried                  bytes
largest first            300
longest life first       300
most byte-steps first    300
busiest step first       300
earliest first           300
bottom up                300

lower bound: 300 bytes, at step 1
plan: 300 bytes (largest first), optimal
fit: yes, with 0 bytes to spare
run: passed, 600 bytes written and read back
