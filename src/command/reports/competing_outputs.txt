buffer  offset  size  align  first  last  overwrites
a            0   100      1      0     1
b          100   100      1      0     1
c          200   100      1      0     1
x            0   100      1      1     2  a
y          300   100      1      1     2
z          100   100      1      1     2  b

tried                  bytes
largest first            400
longest life first       400
most byte-steps first    400
busiest step first       400
earliest first           400
bottom up                400

lower bound: 300 bytes, at step 0
plan: 400 bytes (largest first), 100 bytes (33.34%) above the bound
run: passed, 600 bytes written and read back
