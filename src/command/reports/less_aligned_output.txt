buffer  offset  size  align  first  last  overwrites
in           0   100     64      0     1
out          0   100      1      1     2  in
kept       128   100     64      1     1

tried                  bytes
largest first            228
longest life first       228
most byte-steps first    228
busiest step first       228
earliest first           228
bottom up                228

lower bound: 228 bytes, at step 1
plan: 228 bytes (largest first), optimal
run: passed, 300 bytes written and read back
