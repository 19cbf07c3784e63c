buffer  offset  size  align  first  last  overwrites
a            9     5      1      0     2
b            9     7      1      3     4
c           16     3      1      2     3
d            2     7      1      2     3
e            2     4      1      4     5
f            6     7      1      5     7
port         0     2      1      0     7

tried                  bytes
largest first             20
longest life first        24
most byte-steps first     24
busiest step first        20
earliest first            24
bottom up                 20
search 1                  19
search 2                  19
search 3                  19
search 4                  19

lower bound: 19 bytes, at step 3
plan: 19 bytes (search 1), optimal
run: passed, 35 bytes written and read back
