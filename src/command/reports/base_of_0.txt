buffer     address  size  align  first  last  overwrites
a       0x00000000   171      1      0     1
b       0x000000ab     5      1      1     2

tried                  bytes
largest first            176
longest life first       176
most byte-steps first    176
busiest step first       176
earliest first           176
bottom up                176

lower bound: 176 bytes, at step 1
plan: 176 bytes (largest first), optimal
run: passed, 176 bytes written and read back
