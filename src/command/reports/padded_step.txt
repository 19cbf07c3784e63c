buffer  offset  size  align  first  last  overwrites
big          0   120      1      0     0
a            0    10     64      1     1
b           64    10     64      1     1
c          128    10     64      1     1
later        0   138      1      2     2

tried                  bytes
largest first            138
longest life first       138
most byte-steps first    138
busiest step first       138
earliest first           138
bottom up                138

lower bound: 138 bytes, at step 1
plan: 138 bytes (largest first), optimal
run: passed, 288 bytes written and read back
