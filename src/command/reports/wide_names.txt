buffer       address  size  align  first  last  overwrites
画像画像  0x00001010   300      4      0     1
café      0x00001010   200      4      1     2  画像画像
lut       0x00001000    16     16      0     2

tried                  bytes
largest first            320
longest life first       316
most byte-steps first    320
busiest step first       320
earliest first           320
bottom up                316

lower bound: 316 bytes, at step 0
plan: 316 bytes (longest life first), optimal
run: passed, 516 bytes written and read back
