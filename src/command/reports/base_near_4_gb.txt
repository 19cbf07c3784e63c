buffer      address  size  align  first  last  overwrites
low      0xffffff00   256     64      0     0
high    0x100000000   128     64      0     0

tried                  bytes
largest first            384
longest life first       384
most byte-steps first    384
busiest step first       384
earliest first           384
bottom up                384

lower bound: 384 bytes, at step 0
plan: 384 bytes (largest first), optimal
fit: impossible, the bound is 84 bytes over
alive at step 0: low 256, high 128
run: passed, 384 bytes written and read back
[exit code 5]
bufplan: the plan takes 384 bytes, and doesn't fit in 300 bytes
