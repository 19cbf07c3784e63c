buffer       offset         size       align  first  last  overwrites
a       38654705664  21474836480  4294967296      0     2
b       38654705664  30064771072  4294967296      3     4
c       68719476736  12884901888  4294967296      2     3
d        8589934592  30064771072  4294967296      2     3
e        8589934592  17179869184  4294967296      4     5
f       25769803776  30064771072  4294967296      5     7
port              0   8589934592  4294967296      0     7

tried                         bytes
largest first           85899345920
longest life first     103079215104
most byte-steps first  103079215104
busiest step first      85899345920
earliest first         103079215104
bottom up               85899345920
search 1                81604378624
search 2                81604378624
search 3                81604378624
search 4                81604378624

lower bound: 81604378624 bytes, at step 3
plan: 81604378624 bytes (search 1), optimal
