buffer            offset  size  align  first  last  overwrites
raw                   32    64     16      0     1
shown                 32    64     16      1     2  raw
at      1125899906842624     8      8      3     3
twin    1125899906842624     8      8      4     4

tried                             bytes
largest first          1125899906842632
longest life first     1125899906842632
most byte-steps first  1125899906842632
busiest step first     1125899906842632
earliest first         1125899906842632
bottom up              1125899906842632

lower bound: 1125899906842632 bytes, at the end of at
plan: 1125899906842632 bytes (largest first), optimal
run: passed, 144 bytes written and read back
