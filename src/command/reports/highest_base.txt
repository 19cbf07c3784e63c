buffer             address  size  align  first  last  overwrites
a       0x1000000000000000    16     16      0     0
b       0x1000000000000010     8      8      0     0

tried                  bytes
largest first             24
longest life first        24
most byte-steps first     24
busiest step first        24
earliest first            24
bottom up                 24

lower bound: 24 bytes, at step 0
plan: 24 bytes (largest first), optimal
