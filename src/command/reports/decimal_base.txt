buffer     address  size  align  first  last  overwrites
a       0x00001000   100      4      0     0
b       0x00001064    20      4      0     0
unused  0x00001000     0      1      0     0

tried                  bytes
largest first            120
longest life first       120
most byte-steps first    120
busiest step first       120
earliest first           120
bottom up                120

lower bound: 120 bytes, at step 0
plan: 120 bytes (largest first), optimal
run: passed, 120 bytes written and read back
