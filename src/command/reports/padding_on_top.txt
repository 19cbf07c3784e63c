buffer      offset     size  align  first  last  overwrites
raw              0  4136886     64      0     1
rgb        4136896  6205329     64      1     4
luma             0  2068443     64      2     3
blurred          0  2068443     64      3     4  luma
sharpened  4136896  6205329     64      4     5  rgb

tried                     bytes
largest first          10342262
longest life first     10342262
most byte-steps first  10342262
busiest step first     10342262
earliest first         10342225
bottom up              10342262

lower bound: 10342225 bytes, at step 1
plan: 10342225 bytes (earliest first), optimal
run: passed, 20684430 bytes written and read back
