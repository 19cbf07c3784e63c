buffer   offset  size  align  first  last  overwrites
blurred       0   600      8     20    35  gray
gray          0   800      8     10    20
kernel      800    36      4     15    20

tried                  bytes
largest first            836
longest life first       836
most byte-steps first    836
busiest step first       836
earliest first           836
bottom up                836

lower bound: 836 bytes, at step 15
plan: 836 bytes (largest first), optimal
run: passed, 1436 bytes written and read back
