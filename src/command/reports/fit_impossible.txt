buffer  offset  size  align  first  last  overwrites
early        0    10      1      0     1
b          256   100     64      2     3
a          384   100     64      2     2
c            0   228     64      2     4
none         0     0      1      2     2

tried                  bytes
largest first            484
longest life first       484
most byte-steps first    484
busiest step first       484
earliest first           484
bottom up                484

lower bound: 484 bytes, at step 2
plan: 484 bytes (largest first), optimal
fit: impossible, the bound is 1 byte over
alive at step 2: c 228, b 100, a 100, none 0
[exit code 5]
bufplan: the plan takes 484 bytes, and doesn't fit in 483 bytes
