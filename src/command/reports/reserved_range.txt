buffer   offset  size  align  first        last  overwrites
mailbox    4096  4096      1      0  1000000000
a             0  4096      1     10          10
b          8192  4096      1     10          10

tried                  bytes
largest first          12288
longest life first     12288
most byte-steps first  12288
busiest step first     12288
earliest first         12288
bottom up              12288

lower bound: 12288 bytes, at step 10
plan: 12288 bytes (largest first), optimal
run: passed, 12288 bytes written and read back
