buffer      address  size  align  first  last  overwrites
mailbox  0x2407f400   256      4      0     3
line     0x2407f000  1024     32      0     1
sums     0x2407f000   512     32      2     3

tried                  bytes
largest first           1280
longest life first      1280
most byte-steps first   1280
busiest step first      1280
earliest first          1280
bottom up               1280

lower bound: 1280 bytes, at step 0
plan: 1280 bytes (largest first), optimal
fit: yes, with 768 bytes to spare
run: passed, 1792 bytes written and read back
