buffer     address    size  align  first  last  overwrites
frame   0x20000000  153600     32      0     1
gray    0x20025800   76800     16      1     2
edges   0x20000000   76800     16      2     3

tried                   bytes
largest first          230400
longest life first     230400
most byte-steps first  230400
busiest step first     230400
earliest first         230400
bottom up              230400

lower bound: 230400 bytes, at step 1
plan: 230400 bytes (largest first), optimal
run: passed, 307200 bytes written and read back
