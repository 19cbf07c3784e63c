buffer  offset  size  align  first  last  overwrites
in           0    40      8      0     1
out          0    48      8      1     2  in
lut         64    16      8      0     2
spare        0     0      8      0     0
tail         0    80      8      3     3

tried                  bytes
largest first             80
longest life first        80
most byte-steps first     80
busiest step first        80
earliest first            80
bottom up                 80

lower bound: 80 bytes, at step 3
plan: 80 bytes (largest first), optimal
fit: yes, with 1 byte to spare
run: passed, 184 bytes written and read back
