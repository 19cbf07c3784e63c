buffer  offset  size  align  first  last  overwrites
shown       32    64     16      0     1
next       128    64     64      1     2

tried                  bytes
largest first            192
longest life first       192
most byte-steps first    192
busiest step first       192
earliest first           192
bottom up                192
search 1                 192
search 2                 192
search 3                 192
search 4                 192

lower bound: 96 bytes, at the end of shown
plan: 192 bytes (largest first), 96 bytes (100.00%) above the bound
fit: not found, the plan is 96 bytes over
run: passed, 128 bytes written and read back
[exit code 5]
bufplan: the plan takes 192 bytes, and doesn't fit in 96 bytes
