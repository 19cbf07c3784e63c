buffer   offset  size  align  first  last  overwrites
mailbox      50    10      1      0     9
tile         60    90      1      4     5

tried                  bytes
largest first            150
longest life first       150
most byte-steps first    150
busiest step first       150
earliest first           150
bottom up                150

lower bound: 100 bytes, at step 4
plan: 150 bytes (largest first), 50 bytes (50.00%) above the bound
fit: not found, the plan is 30 bytes over
alive at step 4: tile 90, mailbox 10
run: passed, 100 bytes written and read back
[exit code 5]
bufplan: the plan takes 150 bytes, and doesn't fit in 120 bytes
